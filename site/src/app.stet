import widgets/dialog
import widgets/tabs
import widgets/toasts
import ./navigation { Room }
import ./session
import ./views/accounts { Accounts }
import ./views/ending { Ending }
import ./views/masthead { Masthead }
import ./views/offer { Offer }
import ./views/on_sale { OnSale }
import ./views/returns_desk { ReturnsDesk }
import ./views/review { Review }
import ./views/test_lab { TestLab }

// The lab is shut whenever the crew isn't in it.
live is_lab_open = session.stage == :testing
live room = if navigation.room == :lab and not @is_lab_open { Room.sales } else { navigation.room }

live refunded = session.factory.register.refunded()

view Page() {
  <div class="light page" id="top">
    <Masthead></Masthead>
    <main>
      <tabs.Tabs
        id="rooms"
        aria-label="Factory"
        items={Room.all}
        selected={@room}
        disabled={if @is_lab_open { [] } else { [0] }}
        on.select={navigation.go_to(value)}
      >
        view label(tab) {
          {tab.label}
          if tab == :returns and @refunded > 0 {
            <span class="badge danger">{@refunded.with_commas()}</span>
          }
        }
      </tabs.Tabs>
      <tabs.Panel id="rooms">
        match @room {
          :lab => <TestLab on.sell={navigation.go_to(:sales)}/>
          :sales => <Sales/>
          :returns => <ReturnsDesk/>
          :books => <Accounts/>
        }
      </tabs.Panel>
    </main>
    if navigation.is_reviewing and session.factory.models.last() is some(model) {
      <Review model={model} on.close={navigation.go_to(:lab)}/>
    }
    <dialog.ConfirmDialog/>
    <toasts.ToastList/>
  </div>
}

view Sales() {
  match session.stage {
    :testing => <Offer/>
    :selling => if session.factory.models.last() is some(model) { <OnSale model={model}/> }
    else => <Ending/>
  }
}
