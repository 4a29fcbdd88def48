import ./fixtures { aged, answer, arrive, ask, confirm, slip_in, stamp, stay_at }
import ./inquiry { InquiryId }
import ./places { Shelter }

fn stage(register: Register, id: InquiryId) -> Stage {
  stage_of(register, register.inquiries.get(id) else panic("no such inquiry"), true)
}

test "an answered inquiry comes back after a transfer" {
  var register = Register()
  ana = arrive(edit register, aged("Ana", "Silva", 40))
  id = ask(edit register, "Rui", aged("Ana", "Silva", 40))
  expect stage(register, id) == :to_review
  confirm(edit register, id, ana)
  expect stage(register, id) == :needs_consent
  register.record_consent(id, answer(ana, "Rui", :location(:school)))
  expect stage(register, id) == :slip_ready
  expect slip_in(register, id).news == :located(:school, [])
  register.hand_over(id, ana, slip_in(register, id), stamp())
  expect stage(register, id) == :answered

  register.transfer(ana, stay_at(:clinic))
  expect stage(register, id) == :needs_consent
  register.record_consent(id, answer(ana, "Rui", :location(:clinic), stay_number: 1))
  expect stage(register, id) == :slip_ready
}

test "a child's case waits for the supervisor, whose refusal leaves a slip with no news" {
  var register = Register()
  leo = arrive(edit register, aged("Leo", "Silva", 9))
  id = ask(edit register, "Rui", aged("Leo", "Silva", 30))
  confirm(edit register, id, leo)
  expect stage(register, id) == :with_supervisor
  register.review(id, leo, true, stamp(by: :supervisor))
  expect stage(register, id) == :with_supervisor
  register.review(id, leo, false, stamp(by: :supervisor))
  expect stage(register, id) == :slip_ready
  expect slip_in(register, id).news == :no_news
  register.hand_over(id, leo, slip_in(register, id), stamp())
  expect stage(register, id) == :answered
}

test "a child who moves back waits for the supervisor again" {
  var register = Register()
  leo = arrive(edit register, aged("Leo", "Silva", 9))
  id = ask(edit register, "Rui", aged("Leo", "Silva", 9))
  confirm(edit register, id, leo)
  register.review(id, leo, true, stamp(by: :supervisor))
  register.record_consent(id, answer(leo, "Rui", :location(:school), by: :supervisor))
  for shelter in [Shelter.arena, :school] { register.transfer(leo, stay_at(shelter)) }
  expect stage(register, id) == :with_supervisor
}
