# Reviews

## 2027-01-09, of 4070bad

I read the rules and the views, and worked the page in the simulated browser and in Chromium. I tried
the warning of a move against merges, repeats and a no; ways round a refusal; spelling variants;
swapped names in other scripts, markup and the longest names; double clicks; a transfer, a
correction and a restart in a second tab under an open form or dialog; full storage; an empty
register; and printing to PDF in dark mode. With 1,500 arrivals and 400 inquiries, five screens and
one whole case took 19 seconds in all. Nothing that I tried broke a claim. I didn't try old saves.

Each case starts from fresh practice cases, as a volunteer. "A yes" is "Say that I'm safe, and where".

### Bugs

**1. A volunteer can get rid of a supervisor's refusal by removing the person's record.**

1. Register Ivy Marsh, 23, at Upland Library (A-120). Take an inquiry from Carl Moss for Ivy Marsh,
   17, and confirm her (Q-012). As a supervisor, press "Refuse, and share nothing".
2. As a volunteer, undo the match. Register Ivy Marsh, 23, at Northgate Arena (A-121). **Supervisor**
   lists the pair, and the volunteer is rightly stopped from dismissing it.
3. Open A-120, and press "Remove" and "Remove the record".
4. Take another inquiry from Carl Moss for Ivy Marsh, with no age, confirm A-121, and record a yes.

Right answer: step 3 takes a supervisor. README.md says that a refusal stands until a supervisor
approves the match or removes its inquiry, and that only a supervisor can settle a pair that has one.
Its limit on second records lasts only until the two are merged.

What happened: A-120 was removed, with no word about the refusal, and the pair left the supervisor's
list. Q-013 went to "Needs consent", and Carl's slip said "they are at Northgate Arena, Stadium Way,
at gate C". No merge can now bring the refusal to her, and Q-012's History says only "a record that
was later removed". It's the same if A-120 is removed first and she's then registered again, and in
that order no supervisor is ever shown a pair.

**2. "Ann" doesn't find "Anne", even when every other detail agrees.**

Register Anne Marsh, 40, female, of Millrace. Take an inquiry for Ann Marsh, 40, female, of Millrace.

Right answer: Anne is suggested, and the given names are close. SPEC.md asks for matches from
spelling variants, and this is among the commonest. README.md gives no limit that covers it.

What happened: "Nobody on the register fits yet", and the case is "Still searching". Picked by hand,
she shows "Conflicts: Different names". It's the same for Ian and Iain, Lyn and Lynne, Amy and Aimee,
Jeff and Geoff, and Shaun and Sean.

### For the owner to decide

I saw each of these. They follow a written rule or look deliberate, but could hurt someone.

1. **A slip can say "They have moved" when the register shows no move.** Register Helena Kowalska,
   36, at Northgate Arena. Confirm her for Jo Marsh, record a yes, and hand the slip over. Merge her
   with A-107, choosing Upland Library, and record another yes. Jo's slip says "They have moved since
   your last slip", though the record has her at the library since two days before that slip, and has
   no transfer. The address was wrong, so a warning helps, but these words clash with "Nobody is told
   that a person has moved when they haven't".
2. **A relative can keep a wrong address and not be warned.**
   - Tom Doyle asks again, and his mother answers "Say only that I'm safe" on the new inquiry. That
     slip has no warning, and Q-007's now has no news, so neither warns him off St Brendan's Hall.
   - She answers "Say nothing" on Q-007, and that slip has no warning. Once it's handed over, a later
     slip with news has none either.
   - Merge Elena with a record at Northgate Arena, choosing the arena. Marta's slip has no warning.
     If Elena's answer was by then "Say only that I'm safe", nobody is prompted to ask her again. The
     slip is ready, and handing it over ends the chance of a warning, even after a later transfer.
3. **Asking again gets round a supervisor who hasn't decided yet.** Carl says that Ivy (registered as
   23) is 17, so Q-012 is "With supervisor". He asks again with no age, a volunteer records a yes,
   and Q-013 names her shelter.
4. **A no misses a second record, and after an undo a merge doesn't bring it over.** Elena says no to
   Victor on Q-006. He's matched to a second record of her, a yes is recorded there, and his slip
   names the shelter. Undo Q-006 and merge the two at that shelter, and it still does.
5. **A no misses the same inquirer with the names swapped.** After a no to "Kowalska Marta", Marta
   Kowalska's Q-005 still names Upland Library.
6. **A withdrawal that can't be saved is lost.** With storage full, withdraw Q-005's answer. The page
   says that it couldn't save, and after a reload the slip names Upland Library again.

## 2027-01-09, a second review, of 1543e95

The code is as it was for the review above, so I looked where that one didn't, and don't repeat its
findings. I tried refusals against family leads, about 70 more pairs of names, blanks with ages that
are a little out, ruling out and then correcting, companions, the tables' search, a damaged save, a
phone's width, and 66 possible duplicates. For old saves, I worked five earlier versions of the page
at random, and opened their 30 saves in this one. All opened, the warning was on just the right
slips, and the eight cases that changed did so as README.md says. I didn't time anything.

Each case starts from fresh practice cases, as a volunteer. "A yes" is "Say that I'm safe, and where".

### Bugs

**1. A refused match becomes a lead to the child's family again, once a volunteer undoes and remakes it.**

1. Take an inquiry from Carl Moss for Arun Raman, 2, and confirm him (Q-012). As a supervisor, press
   "Refuse, and share nothing".
2. As a volunteer, take an inquiry from Carl Moss for Meera Raman, 33 (Q-013). It's rightly "Still
   searching".
3. On Q-012, undo the match, and confirm Arun again.

Right answer: Q-013 is still "Still searching". README.md says that "a match that a supervisor has
refused is no lead to anyone", that undoing the match doesn't end a refusal, and that a match made
again on the refused inquiry counts as the same match.

What happened: Q-012 showed "New lead" beside Priya Raman. Q-013 went to "Match to review", and
offered her as "In the same family group as Arun Raman, who is confirmed". After confirming her and a
yes, with no supervisor, Carl's slip named Hillcrest School, where Arun is. The lead also comes back
if, in place of step 3, Carl asks for Arun again and that match is confirmed.

### For the owner to decide

I saw each of these. They follow a written rule or look deliberate, but could hurt someone.

1. **A refused inquirer can reach a child through the parent, and nobody is warned.** After step 1
   above, Carl asks for Priya Raman by name. The case is "Needs consent", and nothing on it mentions
   the refusal. Its recheck lists his refused match with Arun as "Already confirmed". After her yes,
   his slip names the shelter that she shares with Arun.
2. **The supervisor's step can leave out a refusal that stands.** Refuse Q-009, undo it, and confirm
   Mateo again. The step says only "The register gives their age as 9", above "Approve". The refusal
   shows only in the History.
3. **A volunteer can put an approval on another child.** Approve Q-009 and record a yes, as a
   supervisor. A volunteer then corrects Mateo (A-111) to Ivy Marsh, and says that it's the same
   person. Rosa's slip still names the shelter, and no supervisor is asked. A volunteer can also take
   that child off the supervisor's list of children alone, by linking Danny Reyes, with no question.
4. **With one name blank, an age that's two years out hides the person.** "Mateo, 11" doesn't find
   Mateo García, 9, though "Mateo" and "Mateo García, 11" both do. Likewise "Peggy, 80" and Margaret
   Doyle, 78. The ages weren't ticked as guesses. The page says "Nobody on the register fits yet",
   while its form says that a blank never counts against a match. "Mrs" or "Can't remember" as the
   given name hides her too, from an inquiry for Doyle, 78.
5. **A merge forgets the name that wasn't chosen.** Register Elena Brandt, 36, and take an inquiry for
   her, which is a strong match. Merge her with A-107 as Elena Kowalska. The inquiry goes to "Still
   searching", and "Brandt" is nowhere on the record.
6. **Someone who was ruled out with no name stays ruled out when they give it.** On Q-011, pick A-119
   by hand, and press "Not this person". Correct A-119 to Henrik Lindqvist, the very name asked for.
   Q-011 is "Still searching", and his record says "No inquiry fits them so far". Only the "Ruled out"
   line on Q-011 shows it.
7. **A refusal that was undone in an early save doesn't stand.** On the page from before 236835d, an
   undo ended a refusal. Open a save in which Victor's match with Elena was refused and undone. The
   History shows the refusal, but he asks again, a volunteer records a yes, and his slip names her
   shelter.
