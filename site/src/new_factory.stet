// Giving up this factory for a new one.
import ./navigation
import ./session

pub fn open() {
  session.start_over()
  navigation.reset()
}
