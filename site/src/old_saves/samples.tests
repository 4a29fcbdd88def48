// Saves that older versions of the page wrote. rules/register/saves.stet brings them up to date.

// The first version's own code wrote this register, in this order:
// - Peggy says yes to Tom (Q-001), moves away and back, and then says yes to Rick (Q-002).
// - Elena says yes to Marta (Q-003) and then no (Q-004), and no to Victor (Q-005) and then yes
//   (Q-006).
pub const first_version: [u8] = embed "v1.json"

// The second version's own code wrote this register. It has the practice cases, and Ivy Marsh. Carl
// Moss was refused on Q-012, and a volunteer then heard her yes to him on Q-013.
pub const second_version: [u8] = embed "v2.json"

// The page wrote this save of the practice cases before it had the warning.
pub const before_warnings: [u8] = embed "v3_before_warnings.json"

// The page that held the warning back after a merge wrote this, just after Elena was merged with a
// record at Northgate Arena.
pub const just_merged: [u8] = embed "v3_just_merged.json"

// The page wrote this before it knew of duplicates. It has the practice cases, and Helena.
pub const before_duplicates: [u8] = embed "v3_before_duplicates.json"
