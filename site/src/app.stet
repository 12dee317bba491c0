import icons { Icon }
import widgets/dialog
import widgets/tabs
import widgets/toasts
import widgets/tooltips
import ./navigation { Room }
import ./questions
import ./rules/game { Game }
import ./rules/save { Save }
import ./session
import ./ticker
import ./views/accounts { Accounts }
import ./views/clock { ClockButtons }
import ./views/ending { Ending }
import ./views/help { Help }
import ./views/lost_save { LostSave }
import ./views/masthead { Masthead }
import ./views/offer { Offer }
import ./views/on_sale { OnSale }
import ./views/other_tab { OtherTab }
import ./views/returns_desk { ReturnsDesk }
import ./views/review { Review }
import ./views/test_lab { TestLab }

// No handler or task saves a game without first looking for a newer one.
claim before Storage.set(_, _, _) { session.is_up_to_date returned true }

// The clock sees every move, so it can't miss one that should stop it.
claim never uses session.play_until except [ticker.play_until]

// Every launch is a move that's played, or an old one that's loaded.
claim never uses Game.launch except [Game.play, Save.replay]

// Nothing starts the clock but its own button.
claim never uses ticker.start except [ClockButtons]

live refunded = session.factory.register.refunded()

// These are settled as the page opens. A save that's spoiled later doesn't cost this tab its game.
var is_apologizing = session.is_unreadable
var is_helping = not session.is_saved and not session.is_unreadable

fn show_help() {
  ticker.pause()
  @is_helping = true
}

view Page() {
  <div class="light page" id="top">
    <Masthead>
      <button
        class="ghost icon"
        aria-label="How to play"
        data-tip="How to play"
        on.click={show_help()}
      >
        <Icon name={icons.info}/>
      </button>
      <button
        class="ghost icon"
        aria-label="New factory"
        data-tip="New factory"
        on.click={questions.ask(:start_over)}
      >
        <Icon name={icons.rotate_ccw}/>
      </button>
    </Masthead>
    <Rooms/>
    <Notices/>
    <dialog.ConfirmDialog/>
    <toasts.ToastList/>
    <tooltips.Tooltips/>
  </div>
}

view Notices() {
  if session.is_stale {
    <OtherTab/>
  } else if @is_apologizing and not session.is_saved {
    <LostSave on.close={@is_apologizing = false}/>
  } else if @is_helping {
    <Help on.close={@is_helping = false}/>
  } else if ticker.is_review_due and session.factory.models.last() is some(model) {
    <Review position={session.factory.latest()} model={model} on.close={navigation.go_to(:lab)}/>
  }
}

view Rooms() {
  <main>
    <tabs.Tabs
      id="rooms"
      aria-label="Factory"
      items={Room.all}
      selected={navigation.room}
      disabled={if navigation.is_lab_open { [] } else { [Int(Room.lab)] }}
      on.select={navigation.go_to(value)}
    >
      view label(tab) {
        {tab.label}
        if tab == :returns and @refunded > 0 {
          <span class="badge danger">{@refunded.with_commas()}</span>
        }
      }
    </tabs.Tabs>
    <tabs.Panel id="rooms">
      match navigation.room {
        :lab => <TestLab on.sell={navigation.go_to(:sales)}/>
        :sales => <Sales/>
        :returns => <ReturnsDesk/>
        :books => <Accounts/>
      }
    </tabs.Panel>
  </main>
}

view Sales() {
  match session.stage {
    :testing => <Offer/>
    :selling => <OnSale position={session.factory.latest()} model={session.factory.on_sale()}/>
    else => <Ending/>
  }
}
