// The state of the ride on the screen, and the clock that moves it along.
import page
import storage
import tab
import ./memories
import ./people { person_of }
import ./phase { Phase }
import ./record
import ./rival_moves
import ./rules/cards { Bunch, Bundle, Wrap }
import ./rules/diary { Diary }
import ./rules/rival { Rival }
import ./saved_ride { Ride }
import ./seeds { Seeds }

// The tab that made the last move makes the next, so that two don't both choose for the rival.
// Another takes over only if the move is this late.
const head_start = 500ms

pub var phase = Phase.title
pub var rival = Rival.deo
pub var picked: Bunch? = none
var is_paused = false
var id = ""

// Whether the moment on the screen came from storage, and not from a move in this tab.
var is_following = false

// These are private, so that no view can show the rival's hidden cards by mistake.
var diary = Diary(Seeds.draw())
live game = @diary.game

// A picked card can be loaded by a key, so there's only one while the player is choosing.
tested claim @picked is none or @phase == :choosing

// The screen keeps in step with the rules.
tested claim match @phase {
  :choosing => @game.turn == :load(:you)
  :rival_loading => @game.turn == :load(:rival)
  :rival_calling => @game.turn == :load(:rival) and not @game.can_call(:rival)
  :setting_off | :climbing => @game.turn == :climb
  :groaning | :pushing => @falter is not none
  :summit => @game.turn == :finished
  :title | :arriving => true
}

pub live sight = @game.sight(:you)
pub live rival_name: Text = person_of(@rival).called
pub live is_rival_wary = memories.is_wary(@rival)

// Which slope is being loaded for, or climbed.
pub live slope_number = @sight.stop - (if @phase.follows_verdict() { 1 } else { 0 })
pub live outcomes = @game.climbs.map(climb => climb.outcome)

// The last slope, if it uncovered the loads.
pub live falter = if @game.climbs.last() is some(climb) and climb.outcome != :pulled {
  some(climb)
} else {
  none
}

pub live can_call = @phase == :choosing and @sight.can_call

pub live finished_game = if @phase == :summit { some(@game) } else { none }

// Whether it would be a loss to leave now.
pub live is_at_stake =
  @phase.is_under_way() and (@sight.stop > 0 or @game.has_loaded(:you) or @sight.call() is not none)

pub fn start(rival: Rival) {
  _ = follow()
  if @phase.is_under_way() { return }
  @id = page.uuid()
  @rival = rival
  @diary = Diary(Seeds.draw())
  arrive()
}

// The player hasn't agreed to leave if another tab has since changed the ride, or what it costs.
pub fn leave() {
  agreed = (@id, @is_at_stake)
  _ = follow()
  if @phase == :title or (@id, @is_at_stake) != agreed { return }
  if @is_at_stake { record.add_ride(@id, @rival, false) }

  // This is the last chance to save what a summit showed, if full storage refused it.
  tell_rival()
  enter(:title)
}

pub fn set_paused(is_paused: Bool) { @is_paused = is_paused }

pub fn pick(bunch: Bunch) {
  if @phase == :choosing { @picked = bunch }
}

pub fn call() {
  if not follow() and @can_call and @diary.call(:you) { enter(:choosing) }
}

pub fn load(wrap: Wrap) {
  if follow() { return }
  bunch = @picked else return
  if not wrap.can_hide(bunch) or not @diary.load(:you, Bundle { bunch, wrap }) { return }
  enter(if @game.turn == :climb { :setting_off } else { :rival_loading })
}

pub fn catch_up() {
  if not follow() and @phase == :pushing { enter(:arriving) }
}

// Every move ends here, so it's saved before it's shown.
fn enter(phase: Phase) {
  @phase = phase
  @picked = none
  @is_following = false
  saved_ride.save(Ride { id: @id, rival: @rival, phase, diary: @diary })
  record.keep_unsaved()
  tell_rival()
}

fn tell_rival() {
  // Until the summit opens, a rival's memory is given only what that rival has seen.
  claim before memories.note(rival, id, seen) {
    rival == old @rival
      and id == old @id
      and seen == (old @diary).game.seen_by_rival(old @phase == :summit)
  }

  // From the first screen there's no telling whether the summit opened, so the last word stands.
  if @phase == :title and @diary.game.turn == :finished { return }
  memories.note(@rival, @id, @diary.game.seen_by_rival(@phase == :summit))
}

// Takes up what another tab or an earlier visit has saved, and returns whether this tab was behind.
// A frozen tab hears of no saves, so every move has to ask this first.
pub fn follow() -> Bool {
  if is_alone() or not saved_ride.has_changed() { return false }

  if @phase.is_under_way() { memories.drop_unsaved(@rival, @id) }
  memories.read_again()
  match saved_ride.read() {
    some(saved) if is_older_copy(saved) => {
      enter(@phase)
      return false
    }
    some(saved) if can_join(saved) => {
      @id = saved.id
      @rival = saved.rival
      @diary = saved.diary
      @phase = saved.phase

      // This may undo a call of this tab's, or the ride may be older than the rivals' memories.
      tell_rival()
    }
    else => @phase = :title
  }

  @picked = none
  @is_following = true
  keep_moving.restart()
  true
}

// A ride that couldn't be saved is this tab's alone, unless another has saved or ended it since.
fn is_alone() -> Bool {
  @phase.is_under_way()
    and not saved_ride.is_kept
    and saved_ride.id_under_way() != @id
    and not record.has_counted(@id)
}

fn is_on_screen(saved: Ride) -> Bool { @phase != :title and saved.id == @id }

// A browser has no lock on its storage, so a slow tab's save can land on top of a later one.
fn is_older_copy(saved: Ride) -> Bool {
  is_on_screen(saved) and saved.phase.is_under_way() and saved.diary.moves.size < @diary.moves.size
}

// Only a tab that was on a ride sees its summit.
fn can_join(saved: Ride) -> Bool {
  if saved.phase.is_under_way() { not record.has_counted(saved.id) } else { is_on_screen(saved) }
}

live other_tabs =
  storage.watch(saved_ride.key, on.outside_change: if not @is_paused { _ = follow() })

// This runs as the page opens, as it comes back into view, and as a dialog closes.
task follow_on_return {
  run while not @is_paused
  restart on tab.visible

  _ = follow()
}

task keep_moving {
  run while not @is_paused and tab.visible
  restart on @phase

  length = @phase.length else return
  await sleep(if @is_following { length + head_start } else { length })
  if not follow() { move_on() }
}

fn move_on() {
  match @phase {
    :rival_loading | :rival_calling => {
      // A pass is saved along with the load that follows it, so it's never decided again.
      if rival_moves.call_or_pass(edit @diary) { return enter(:rival_calling) }
      rival_moves.load(edit @diary)
      enter(:setting_off)
    }
    :setting_off => enter(:climbing)
    :climbing => enter(if @diary.climb().outcome == :pulled { :arriving } else { :groaning })
    :groaning => enter(:pushing)
    :arriving => arrive()
    :title | :choosing | :pushing | :summit => return
  }
}

fn arrive() {
  if @game.turn == :load(:rival) { rival_moves.load(edit @diary) }
  if @game.turn != :finished { return enter(:choosing) }

  // The result is saved first, in case there's room for only one thing.
  record.add_ride(@id, @rival, @game.winner() == :you)
  enter(:summit)
}
