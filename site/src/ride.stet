// The state of the ride on the screen, and the clock that moves it along.
import page
import ./people { person_of }
import ./phase { Phase }
import ./record
import ./rules/cards { Bunch, Bundle, Wrap }
import ./rules/diary { Diary }
import ./rules/game { Game }
import ./rules/rival { Rival }
import ./saved_ride { Ride }
import ./seeds { Seeds }

pub var phase = Phase.title
pub var rival = Rival.deo
pub var picked: Bunch? = none
var is_paused = false
var id = ""

// The game is private, so that no view can show the rival's hidden cards by mistake.
var diary = Diary(Seeds.draw())
live game = @diary.game

// A picked card can be loaded by a key, so there's only one while the player is choosing.
tested claim @picked is none or @phase == :choosing

// The screen keeps in step with the rules.
tested claim match @phase {
  :choosing => @game.turn == :load(:you)
  :rival_loading => @game.turn == :load(:rival)
  :setting_off | :climbing => @game.turn == :climb
  :groaning | :pushing => @falter is not none
  :summit => @game.turn == :finished
  :title | :arriving => true
}

pub live sight = @game.sight(:you)
pub live rival_name: Text = person_of(@rival).called

// Which slope is being loaded for, or climbed.
pub live slope_number = @sight.stop - (if @phase.follows_verdict() { 1 } else { 0 })
pub live outcomes = @game.climbs.map(climb => climb.outcome)

// The last slope, if it uncovered the loads.
pub live falter = if @game.climbs.last() is some(climb) and climb.outcome != :pulled {
  some(climb)
} else {
  none
}

pub live finished_game = if @phase == :summit { some(@game) } else { none }

// Whether it would be a loss to leave now.
pub live is_at_stake = @phase.is_under_way() and (@sight.stop > 0 or @game.has_loaded(:you))

pub fn start(rival: Rival) {
  @id = page.uuid()
  @rival = rival
  @diary = Diary(Seeds.draw())
  arrive()
}

pub fn leave() {
  if @is_at_stake { record.add_ride(@id, @rival, false) }
  enter(:title)
}

pub fn set_paused(is_paused: Bool) { @is_paused = is_paused }

pub fn pick(bunch: Bunch) {
  if @phase == :choosing { @picked = bunch }
}

pub fn load(wrap: Wrap) {
  bunch = @picked else return
  if not wrap.can_hide(bunch) or not @diary.load(:you, Bundle { bunch, wrap }) { return }
  enter(if @game.turn == :climb { :setting_off } else { :rival_loading })
}

pub fn catch_up() {
  if @phase == :pushing { enter(:arriving) }
}

// Every move ends here, so it's saved before it's shown.
fn enter(phase: Phase) {
  @phase = phase
  @picked = none
  saved_ride.save(Ride { id: @id, rival: @rival, phase, diary: @diary })
}

task resume {
  saved = saved_ride.read() else return
  if not saved.phase.is_under_way() or record.has_counted(saved.id) { return }
  @id = saved.id
  @rival = saved.rival
  @diary = saved.diary
  @phase = saved.phase
}

task keep_moving {
  run while not @is_paused
  restart on @phase

  length = @phase.length else return
  await sleep(length)
  move_on()
}

fn move_on() {
  match @phase {
    :rival_loading => {
      load_for_rival()
      enter(:setting_off)
    }
    :setting_off => enter(:climbing)
    :climbing => enter(if @diary.climb().outcome == :pulled { :arriving } else { :groaning })
    :groaning => enter(:pushing)
    :arriving => arrive()
    :title | :choosing | :pushing | :summit => return
  }
}

fn arrive() {
  if @game.turn == :load(:rival) { load_for_rival() }
  enter(if @game.turn == :finished { :summit } else { :choosing })
  if @phase == :summit { record.add_ride(@id, @rival, @game.winner() == :you) }
}

fn load_for_rival() {
  // The seed is one fresh draw, so it can't be picked to suit your hidden cards.
  claim Seeds.draw.calls.size <= 1
  claim before Game.rival_choice(_, rival, seed) {
    rival == old @rival and Seeds.draw returned seed
  }

  bundle = @diary.game.rival_choice(@rival, Seeds.draw())
  if not @diary.load(:rival, bundle) { panic("the rival plays in turn, from its own hand") }
}
