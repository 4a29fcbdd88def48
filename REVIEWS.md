# Reviews

## 2027-01-09, of 4070bad

I read the rules and the views, and worked the page in the simulated browser and in Chromium. I tried
the warning of a move against merges, repeats and a no; ways round a refusal; spelling variants;
swapped names in other scripts, markup and the longest names; double clicks; a transfer, a
correction and a restart in a second tab under an open form or dialog; full storage; an empty
register; and printing to PDF in dark mode. With 1,500 arrivals and 400 inquiries, five screens and
one whole case took 19 seconds in all. Nothing that I tried broke a claim. I didn't try old saves.

Each case starts from fresh practice cases, as a volunteer. "A yes" is "Say that I'm safe, and where".

### Bugs

**1. A volunteer can get rid of a supervisor's refusal by removing the person's record.**

1. Register Ivy Marsh, 23, at Upland Library (A-120). Take an inquiry from Carl Moss for Ivy Marsh,
   17, and confirm her (Q-012). As a supervisor, press "Refuse, and share nothing".
2. As a volunteer, undo the match. Register Ivy Marsh, 23, at Northgate Arena (A-121). **Supervisor**
   lists the pair, and the volunteer is rightly stopped from dismissing it.
3. Open A-120, and press "Remove" and "Remove the record".
4. Take another inquiry from Carl Moss for Ivy Marsh, with no age, confirm A-121, and record a yes.

Right answer: step 3 takes a supervisor. README.md says that a refusal stands until a supervisor
approves the match or removes its inquiry, and that only a supervisor can settle a pair that has one.
Its limit on second records lasts only until the two are merged.

What happened: A-120 was removed, with no word about the refusal, and the pair left the supervisor's
list. Q-013 went to "Needs consent", and Carl's slip said "they are at Northgate Arena, Stadium Way,
at gate C". No merge can now bring the refusal to her, and Q-012's History says only "a record that
was later removed". It's the same if A-120 is removed first and she's then registered again, and in
that order no supervisor is ever shown a pair.

**2. "Ann" doesn't find "Anne", even when every other detail agrees.**

Register Anne Marsh, 40, female, of Millrace. Take an inquiry for Ann Marsh, 40, female, of Millrace.

Right answer: Anne is suggested, and the given names are close. SPEC.md asks for matches from
spelling variants, and this is among the commonest. README.md gives no limit that covers it.

What happened: "Nobody on the register fits yet", and the case is "Still searching". Picked by hand,
she shows "Conflicts: Different names". It's the same for Ian and Iain, Lyn and Lynne, Amy and Aimee,
Jeff and Geoff, and Shaun and Sean.

### For the owner to decide

I saw each of these. They follow a written rule or look deliberate, but could hurt someone.

1. **A slip can say "They have moved" when the register shows no move.** Register Helena Kowalska,
   36, at Northgate Arena. Confirm her for Jo Marsh, record a yes, and hand the slip over. Merge her
   with A-107, choosing Upland Library, and record another yes. Jo's slip says "They have moved since
   your last slip", though the record has her at the library since two days before that slip, and has
   no transfer. The address was wrong, so a warning helps, but these words clash with "Nobody is told
   that a person has moved when they haven't".
2. **A relative can keep a wrong address and not be warned.**
   - Tom Doyle asks again, and his mother answers "Say only that I'm safe" on the new inquiry. That
     slip has no warning, and Q-007's now has no news, so neither warns him off St Brendan's Hall.
   - She answers "Say nothing" on Q-007, and that slip has no warning. Once it's handed over, a later
     slip with news has none either.
   - Merge Elena with a record at Northgate Arena, choosing the arena. Marta's slip has no warning.
     If Elena's answer was by then "Say only that I'm safe", nobody is prompted to ask her again. The
     slip is ready, and handing it over ends the chance of a warning, even after a later transfer.
3. **Asking again gets round a supervisor who hasn't decided yet.** Carl says that Ivy (registered as
   23) is 17, so Q-012 is "With supervisor". He asks again with no age, a volunteer records a yes,
   and Q-013 names her shelter.
4. **A no misses a second record, and after an undo a merge doesn't bring it over.** Elena says no to
   Victor on Q-006. He's matched to a second record of her, a yes is recorded there, and his slip
   names the shelter. Undo Q-006 and merge the two at that shelter, and it still does.
5. **A no misses the same inquirer with the names swapped.** After a no to "Kowalska Marta", Marta
   Kowalska's Q-005 still names Upland Library.
6. **A withdrawal that can't be saved is lost.** With storage full, withdraw Q-005's answer. The page
   says that it couldn't save, and after a reload the slip names Upland Library again.
