// The invented valley in which the volunteers practice.

pub table District | label: Str {
  millrace         | "Millrace"
  old_wharf        | "Old Wharf"
  tannery_row      | "Tannery Row"
  willow_bank      | "Willow Bank"
  ferry_end        | "Ferry End"
}

pub table Shelter | label: Str           | address: Str {
  school          | "Hillcrest School"   | "14 Beacon Road, by the gym entrance"
  hall            | "St Brendan's Hall"  | "2 Chapel Rise, at the side door"
  arena           | "Northgate Arena"    | "Stadium Way, at gate C"
  library         | "Upland Library"     | "51 Orchard Street, on the first floor"
  clinic          | "Ridge Field Clinic" | "Quarry Lane, at the reception tent"
}
