// Short ways for the rules' tests to fill a register.
import ./arrival { Arrival, PersonId, Stay }
import ./inquiry { Consent, Inquirer, Inquiry, InquiryId, Sharing }
import ./people { Age, Details, Role, Stamp, Years }
import ./places { Shelter }
import ./register { Register }
import ./slip { Slip }

pub fn stay_at(shelter: Shelter) -> Stay { Stay { shelter, since: Clock.now() } }

pub fn aged(given_name: Str, family_name: Str, years: Years) -> Details {
  Details { given_name, family_name, age: Age { years } }
}

pub fn arrive(edit register: Register, details: Details, relative: PersonId? = none) -> PersonId {
  register.add_arrival(details, stay_at(:school), relative: relative)
}

pub fn stamp(by: Role = :volunteer) -> Stamp { Stamp { by, at: Clock.now() } }

pub fn ask(edit register: Register, inquirer: Str, sought: Details) -> InquiryId {
  register.add_inquiry(Inquirer { name: inquirer }, sought, stamp())
}

pub fn arrival_in(register: Register, id: PersonId) -> Arrival {
  register.arrivals.get(id) else panic("no such arrival")
}

pub fn inquiry_in(register: Register, id: InquiryId) -> Inquiry {
  register.inquiries.get(id) else panic("no such inquiry")
}

pub fn slip_in(register: Register, id: InquiryId) -> Slip {
  register.slip_for(inquiry_in(register, id))
}

pub fn confirm(edit register: Register, id: InquiryId, person: PersonId) {
  register.confirm(inquiry_in(register, id), arrival_in(register, person), stamp())
}

pub fn answer(
  person: PersonId,
  inquirer: Str,
  sharing: Sharing,
  by: Role = :volunteer,
  stay_number: Int = 0,
) -> Consent {
  Consent {
    person,
    inquirer: Inquirer { name: inquirer },
    sharing,
    taken: stamp(by: by),
    stay_number,
  }
}
