// Two Bicycles, One Lorry: a card game of bluff and bananas.
import icons { Icon }
import widgets/dialog
import widgets/toasts
import ./art/shapes { SharedShapes }
import ./clock
import ./guide { Guide }
import ./keyboard
import ./memories
import ./ride
import ./rival_moves
import ./rules/diary { Diary }
import ./rules/game { Game }
import ./saved_ride
import ./seeds { RandomSeeds, Seeds }
import ./sound
import ./summit/summit { Summit }
import ./table/table { Table }
import ./tabs
import ./title { Title }
import ./record

with Seeds = RandomSeeds {}

// Anywhere on the page, a card is loaded for the rival only if the rules chose it, for that very
// game. rules/secrets.stet proves that choice blind, and rival_moves.stet how it's asked for.
claim before Diary.load(ride_so_far, side, bundle) {
  side == :you
    or any Game.rival_choice(asked, _, _) returned chosen {
      identical(asked, ride_so_far.game) and chosen == bundle
    }
}

claim never uses Game.rival_choice except [rival_moves.load]

// The same goes for its calls.
claim before Diary.call(ride_so_far, side) {
  side == :you
    or any Game.rival_calls(asked, _, _, _) returned true { identical(asked, ride_so_far.game) }
}

claim never uses Game.rival_calls except [rival_moves.call_or_pass]

// The only other way to load or call is the replay of the moves that the browser has kept.
claim never uses Game.load except [Diary.load, diary.replay]
claim never uses Game.call except [Diary.call, diary.replay]
claim never uses diary.replay except [saved_ride.Stored.ride]
claim never uses Storage.set except [saved_ride.save, record.save, memories.save_unsaved]

// Only the clock moves a ride on, and only catching up swaps it for another.
claim never uses ride.move_on except [clock.keep_moving]
claim never uses ride.take_up except [tabs.catch_up]

// The saved ride is replaced only by the rule in tabs.stet.
claim never uses saved_ride.save except [tabs.save]

// Nothing else feeds a rival's memory, so it can't be slipped your hidden cards.
claim never uses memories.note except [ride.tell_rival]

var shows_guide = false

fn show_guide(is_shown: Bool) {
  @shows_guide = is_shown
  clock.set_paused(is_shown)
}

action change_rival() {
  skip if running

  _ = tabs.catch_up()

  // The ride waits for the answer, or it could reach the summit in the meantime.
  clock.set_paused(true)
  is_leaving = not ride.phase.is_under_way()
    or await dialog.confirm(
      "Leave this ride?",
      detail: if ride.is_at_stake {
        "It will count as a loss."
      } else {
        "It won't count as a win or a loss."
      },
      accept: "Leave",
      decline: "Keep riding",
    )
  if is_leaving { ride.leave() }
  clock.set_paused(false)
}

task open_each_screen_at_top {
  restart on ride.phase == :title, ride.phase == :summit

  Window.scroll("html", 0, 0)
}

view Page() {
  <main class="light" on.keydown={keyboard.press(event)}>
    <SharedShapes/>
    <Masthead/>
    if ride.phase == :title {
      <Title/>
    } else if ride.finished_game is some(game) {
      <Summit game={game}/>
    } else {
      <Table/>
    }
    if @shows_guide { <Guide on.close={show_guide(false)}/> }
    <dialog.ConfirmDialog/>
    <toasts.ToastList/>
  </main>
}

view Masthead() {
  <header class="masthead">
    if ride.phase != :title {
      <h1>"Two Bicycles, One Lorry"</h1>
      <button class="ghost" aria-label="Change rival" on.click={change_rival()}>
        <Icon name={icons.bike}/><span class="wide-only">"Change rival"</span>
      </button>
    }
    <button class="ghost" aria-label="How to play" on.click={show_guide(true)}>
      <Icon name={icons.book_open}/>
      <span class.wide-only={ride.phase != :title}>"How to play"</span>
    </button>
    <button class="ghost" aria-label="Sound" aria-pressed={sound.is_on} on.click={sound.toggle()}>
      <Icon name={if sound.is_on { icons.volume_2 } else { icons.volume_x }}/>
      <span class="wide-only">"Sound"</span>
    </button>
  </header>
}
