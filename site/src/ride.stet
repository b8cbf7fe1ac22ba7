// The ride on the screen, and the moves that change it.
import page
import ./memories
import ./people { person_of }
import ./phase { Phase }
import ./record
import ./rival_moves
import ./rules/cards { Bunch, Bundle, Wrap }
import ./rules/diary { Diary }
import ./rules/rival { Rival }
import ./saved_ride { Ride }
import ./seeds { Seeds }
import ./tabs

pub var phase = Phase.title
pub var rival = Rival.deo
pub var picked: Bunch? = none
pub var id = ""

// Whether the moment on the screen came from storage, and not from a move in this tab.
pub var is_from_storage = false

// These are private, so that no view can show the rival's hidden cards by mistake.
var diary = Diary(Seeds.draw())
live game = @diary.game

// A picked card can be loaded by a key, so there's only one while the player is choosing.
tested claim @picked is none or @phase == :choosing

// The screen keeps in step with the rules.
tested claim match @phase {
  :choosing => @game.turn == :load(:you)
  :rival_loading => @game.turn == :load(:rival)
  :rival_calling => @game.turn == :load(:rival) and not @game.can_call(:rival)
  :setting_off | :climbing => @game.turn == :climb
  :groaning | :pushing => @falter is not none
  :summit => @game.turn == :finished
  :title | :arriving => true
}

pub live moves_made = @diary.moves.size
pub live sight = @game.sight(:you)
pub live rival_name: Text = person_of(@rival).called
pub live is_rival_wary = memories.is_wary(@rival)

// Which slope is being loaded for, or climbed.
pub live slope_number = @sight.stop - (if @phase.follows_verdict() { 1 } else { 0 })
pub live outcomes = @game.climbs.map(climb => climb.outcome)

// The last slope, if it revealed the loads.
pub live falter = if @game.climbs.last() is some(climb) and climb.outcome != :pulled {
  some(climb)
} else {
  none
}

pub live can_call = @phase == :choosing and @sight.can_call

pub live finished_game = if @phase == :summit { some(@game) } else { none }

// Whether it would be a loss to leave now.
pub live is_at_stake = @phase.is_under_way()
  and (@sight.stop > 0 or @game.has_loaded(:you) or @sight.called_wager() is not none)

pub fn start(rival: Rival) {
  _ = tabs.catch_up()
  if @phase.is_under_way() { return }
  @id = page.uuid()
  @rival = rival
  @diary = Diary(Seeds.draw())
  arrive()
}

// The player hasn't agreed to leave if another tab has since changed the ride, or what it costs.
pub fn leave() {
  agreed = (@id, @is_at_stake)
  _ = tabs.catch_up()
  if @phase == :title or (@id, @is_at_stake) != agreed { return }
  if @is_at_stake { record.add_ride(@id, @rival, false) }

  // The rival is told first, while it's still known whether the summit opened.
  tell_rival()
  show(:title, is_from_storage: false)
  save()
  record.save_unsaved()
  memories.save_unsaved(@rival)
}

pub fn pick(bunch: Bunch) {
  if @phase == :choosing { @picked = bunch }
}

pub fn call() {
  if tabs.catch_up() { return }
  if @can_call and @diary.call(:you) { enter(:choosing) }
}

pub fn load(wrap: Wrap) {
  if tabs.catch_up() { return }
  bunch = @picked else return
  if not wrap.can_hide(bunch) or not @diary.load(:you, Bundle { bunch, wrap }) { return }
  enter(if @game.turn == :climb { :setting_off } else { :rival_loading })
}

pub fn ride_on() {
  if tabs.catch_up() { return }
  if @phase == :pushing { enter(:arriving) }
}

// The clock calls this once a moment has had its length.
pub fn move_on() {
  if tabs.catch_up() { return }
  match @phase {
    :rival_loading | :rival_calling => {
      // A pass is saved along with the load that follows it, so it's never decided again.
      if rival_moves.call_or_pass(edit @diary) { return enter(:rival_calling) }
      rival_moves.load(edit @diary)
      enter(:setting_off)
    }
    :setting_off => enter(:climbing)
    :climbing => enter(if @diary.climb().outcome == :pulled { :arriving } else { :groaning })
    :groaning => enter(:pushing)
    :arriving => arrive()
    :title | :choosing | :pushing | :summit => return
  }
}

fn arrive() {
  if @game.turn == :load(:rival) { rival_moves.load(edit @diary) }
  if @game.turn != :finished { return enter(:choosing) }

  // The result is saved first, in case there's room for only one thing.
  record.add_ride(@id, @rival, @game.winner() == :you)
  enter(:summit)
}

// A move ends here, so it's saved before it's drawn. Whatever full storage has refused of the ride,
// the record or this rival's memory is tried again with it.
fn enter(phase: Phase) {
  show(phase, is_from_storage: false)
  save()
  record.save_unsaved()
  tell_rival()
}

fn save() {
  tabs.save(Ride { id: @id, rival: @rival, phase: @phase, diary: @diary })
}

fn show(phase: Phase, is_from_storage: Bool) {
  @phase = phase
  @picked = none
  @is_from_storage = is_from_storage
}

fn tell_rival() {
  // Until the summit opens, a rival's memory is given only what that rival has seen.
  claim before memories.note(rival, id, seen) {
    rival == old @rival
      and id == old @id
      and seen == (old @diary).game.seen_by_rival(old @phase == :summit)
  }

  memories.note(@rival, @id, @diary.game.seen_by_rival(@phase == :summit))
}

// The rest is for tabs.stet, when storage doesn't agree with the screen.

pub fn save_again() { enter(@phase) }

pub fn put_away() { show(:title, is_from_storage: true) }

pub fn take_up(take saved: Ride) {
  @id = saved.id
  @rival = saved.rival
  @diary = saved.diary
  show(saved.phase, is_from_storage: true)

  // A ride that was left after its last slope doesn't say whether its summit opened, so the word of
  // the tab that left it stands.
  if @phase == :title and @game.turn == :finished { return }

  // This may undo a call of this tab's, or the ride may be older than the rivals' memories.
  tell_rival()
}
