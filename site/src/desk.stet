// The register as this browser keeps it, and who is working on it.
import storage
import widgets/toasts
import ./practice/flood
import ./rules/arrival { Arrival }
import ./rules/duplicates
import ./rules/inquiry { Inquiry }
import ./rules/people { Role, Stamp }
import ./rules/progress
import ./rules/register { Register, Saved }
import ./rules/turned_away { TurnedAway }

var opened_at = Clock.now()

live store = storage.slot("desk", practice_desk(@opened_at))

// This isn't saved, so a supervisor who reloads or opens another tab leaves a volunteer's desk.
pub var role = Role.volunteer

pub live register = @store.value.register
pub live has_practice_cases = @store.value.has_practice_cases
pub live is_unreadable = @store.is_unreadable
pub live people = @register.people()
pub live cases = progress.cases(@register)
pub live possible_duplicates = duplicates.pairs(@register)

fn practice_desk(now: Moment) -> Saved {
  Saved { register: flood.register(now), has_practice_cases: true }
}

pub fn work_as(role: Role) {
  claim @role == role

  @role = role
}

// This has a name of its own so that app.stet can claim that every stamp comes from it.
fn stamp_now() -> Stamp {
  claim result.by == @role and @role == old @role

  Stamp { by: @role, at: Clock.now() }
}

pub fn restart_practice() { start_with(practice_desk(Clock.now())) }

pub fn clear() {
  start_with(Saved { register: Register(), has_practice_cases: false })
}

fn start_with(saved: Saved) {
  claim @role == :volunteer

  @store.set(saved)
  @role = :volunteer
}

// Makes a change to the newest saved register. If that's turned away, it says why and returns none.
pub fn try_change<R: Owned>(make: pure fn(edit Register, Stamp) -> R fails TurnedAway) -> R? {
  stamp = stamp_now()
  @store.change(saved => make(edit saved.register, stamp)) catch reason {
    toasts.show(reason.message, kind: :error)
    return none
  }
}

// The same, for a change that has no result. It returns whether the change was made.
pub fn change(make: pure fn(edit Register, Stamp) fails TurnedAway) -> ignorable Bool {
  outcome = try_change((edit register, stamp) => {
    make(edit register, stamp)
    true
  })

  outcome is not none
}

// This has a name of its own so that app.stet can claim when it's called.
pub fn confirm_match(asked: Inquiry, person: Arrival) {
  change((edit register, stamp) => register.confirm(asked, person, stamp))
}
