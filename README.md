# Family Reunification Desk

After a flood, relatives come to a help desk to ask about people who may have registered at a
shelter. This page is that desk, for volunteers to practice on. It suggests matches despite
misspellings, nicknames, swapped names and guessed ages, shows what agrees and what conflicts, and
shares a location only with consent. Everyone in it is invented.

It runs in the browser with no server, and keeps the register in that browser. It's written in
Stet, whose pages are experimental.

    stet run --watch    # serves it at http://127.0.0.1:8080
    stet prove          # proves the claims
    stet test           # runs the tests, some of them in Chromium
    stet release        # writes site/dist, for a host that answers unknown paths with index.html

## Using it

Start with the seven exercises under **Practice shift** on the first screen. A case goes like this:

1. **Take an inquiry**, and read each suggestion beside it. Confirm one, or rule it out.
2. A child's case goes to a supervisor. Switch **Working as** to play that part.
3. Ask the person what this inquirer may be told: where they are, only that they're safe, or nothing.
4. Print, copy or hand over the slip. It's the only thing that's meant for the inquirer's eyes.
5. Follow the leads that the match has turned up for the rest of the family.

Arrivals, family groups and transfers are kept under **Arrivals** and **Families**, and **Shelters**
maps them. The arrow beside **Working as** restarts the practice, or empties the register.

### When the last slip named a shelter

If the last slip named a shelter, and this one has news but doesn't name that shelter, it has a line
of its own before any message: "Don't rely on the address on your earlier slip." That's so whether or
not the person has moved. The last slip is the latest that was marked as handed over on the present
match, so the warning goes once the next one is. Printing or copying doesn't count.

### One person with two records

Two arrivals are **possible duplicates** if, compared as for an inquiry, both names agree or are
close, even swapped, and nothing conflicts. **Arrivals** lists each pair, and both records and their
matched cases say so. From a record, anyone can compare it with any other, and then merge the two or
say that they're **Different people**. Either takes a supervisor if one of them may be a child, is
matched in a child's case, or has a standing refusal about them. A merge can't be undone.

- The lower number stays, and the other's address leads to it. A blank is filled from the other
  record, and whoever merges chooses where the name, age, gender, district or shelter differs. The
  companions, descriptions, stays and family groups of both are kept, and no transfer is added.
- Every match carries over, and its History says so. An inquiry rules out the merged person only if
  it had ruled out both.
- A yes goes on naming a shelter only if it did just before, and that's the chosen one. An answer
  that was on hold is withdrawn.
- Where two inquiries become repeats, the latest answer or withdrawal on each match limits the
  other, so whichever shares less wins, even if it came first.
- A standing refusal about either record covers the merged one. That inquirer's matches with the
  other record become children's cases, and lose any approval and answer.

## The rules that it keeps

A slip's **news** is one of three things: where the person is, only that they're safe, or no news.

The rules go by the record, so someone with two records counts as two people until they're merged.
After that, the matches, answers and refusals of both count as theirs, and not as new ones.

**A slip never reveals a location without that person's consent for that inquirer.**

- Proved: a slip's news names a shelter only if the person is there now, and agreed during this stay
  to this inquirer hearing of it. Someone who did agree gets it named, unless a supervisor is still
  needed or has refused.
- Proved: after any transfer, even back again, a slip that named a shelter says only that they're
  safe, with their message and any warning. The case then waits for a new answer.
- Proved: someone who said no, or hasn't answered, gets the very same slip as someone who was never
  found. A slip that's out of date, even just in its warning, can't be marked as handed over.
- Proved: answers come only from the consent form and the practice cases. The register accepts one
  from any role that may hear it, unless it's about another inquirer, or names the shelter of another
  stay. Only another answer, a withdrawal, a supervisor's decision, an undo or a merge erases one.
- Proved: only a transfer or a merge moves anyone, and just the person that it's for.
- Proved: neither a slip's words nor its copied text has a shelter's name or address, other than the
  one in its news. The exception is a shelter that was typed into the inquirer's name or the name
  that they asked for, since a slip repeats those two. The page copies nothing but a slip's text.
- Only tested: whom the transfer form moves. Relatives at the same shelter start out ticked.
- Only tested: that the page offers to withdraw every answer, even one that's on hold.
- Only tested: that the form records the answer that was ticked and the stay that it was asked in,
  that a case shows and copies its own slip, and that the paper on screen has those words and just
  its letterhead and small print besides.
- Only tested, in Chromium: that printing a case gives the slip alone, even with a dialog open. The
  browser may add the page's address and title, which have only the inquiry's number and the name
  that was asked for. The other screens are for staff, and print as they show.

**A slip that names no shelter never shows where the person is or isn't.**

- Proved: a slip depends only on its inquiry's number and names, its news and the last slip. One that
  names no shelter is the same wherever the person is or has been, and no transfer changes it.
- Proved: a slip has the warning just when it has news, the last slip named a shelter, and this one
  doesn't name that shelter. So every slip with news has it if the last one's address is wrong.
- Proved: only a handover changes which slip is the last, and it always ends the warning. A new match
  starts with no last slip, so a relative who asks again isn't warned on the new inquiry.
- Only tested: that an old save's slips follow this rule.

**The slip on the screen, the printed one and the copied text always give the same news.**

- Proved: when a slip has the warning, the copied text has it at the start of the line after "They
  have agreed to...".
- Only tested: the warning's words, that the copied text doesn't have it otherwise, and that the
  screen and the print have the same lines as that text, in the same order.

**A no counts on every repeat of an inquiry, and a yes only where it was given.**

Two inquiries are repeats when they're matched to the same arrival, and the inquirers' names are the
same apart from capitals, accents, spaces and punctuation. An answer shares nothing, only that
they're safe, or where they are, and a withdrawal or a supervisor's refusal counts as sharing
nothing.

- Proved: when one of those is recorded, each repeat whose answer shares more loses that answer. It
  keeps its match and any approval, and its history names the cause. No other inquiry changes, except
  that a refusal makes each repeat a child's case.
- Proved: an answer never makes another inquiry's slip say more, and a repeat that lost its answer
  has none until a new one is recorded on it.
- Proved: inquirers' names that are the same letter for letter always count as the same.
- Only tested: that comparing two names ignores just their capitals, accents, spaces and punctuation,
  and the words in the History.

**Children's cases always go to a supervisor.**

- Proved: in a child's case the slip has no news until a supervisor has both approved the match and
  heard the answer, and a volunteer can do neither. The case's stage is "With supervisor" until then,
  unless they refuse it.
- Proved: a volunteer can correct an arrival's age, if it's a child's or missing, only to a child's,
  whether or not they're matched. Nor can a volunteer correct an inquiry so that it stops being a
  child's.
- Proved: only a supervisor can remove someone who may be a child, or an inquiry that gives a child's
  age or comes from a child. Only a correction or a merge alters an age, and only a removal or a merge
  takes a record away. Starting over erases everything, and anyone can do it after a yes in a dialog.
- Proved: after a supervisor's refusal, that inquiry's slip has no news of that person, and no answer
  is taken, until a supervisor approves. If the match is undone and made again, it's a child's case
  whatever the ages are, and only a supervisor can remove the inquiry meanwhile.
- Proved: each approval, refusal, answer, correction, removal, merge and dismissal is put down to the
  desk's role at the time. Only the **Working as** switch picks a role, though starting over goes
  back to a volunteer. (The practice cases are a volunteer's work.)
- Only tested: that the switch passes on the role that was picked, that a reload or another tab
  starts as a volunteer, the role beside the History's other entries, and the supervisor's lists.

**Asking again doesn't get round a refusal.**

A refusal stands until a supervisor approves that match after all, or removes its inquiry or the
person's record. Undoing the match doesn't end it. Inquirers are the same when their names are, as
for repeats.

- Proved: while a refusal stands, that inquirer's match with that arrival on any other inquiry is a
  child's case, whether it was made before or after. It stays one until it's undone, and no other
  match becomes one this way. It keeps any approval, unless a merge is what brought the refusal to
  it, and gets none from another inquiry.
- Proved: while a refusal stands, a slip for that inquirer has news of that arrival only if a
  supervisor has both approved its own match and heard its answer. A volunteer can't correct the
  refused inquiry to another inquirer's name.
- Only tested: that this rule is applied to an older save as it opens, which the proofs above rely
  on. Also that the dialog which confirms such a match says where it goes next, and that the
  supervisor's step names a refusal.

**Short of starting over, nothing that a volunteer does ends a refusal, or makes a refused match a lead.**

- Proved: no change that a volunteer makes ends a refusal, or takes away the record that it's about.
  A supervisor who removes that record ends just the refusals about it, and is turned away if one
  stands that wasn't agreed to, as when another tab has just made it.
- Proved: while a refusal stands, no match between that inquirer and that person is a lead to anyone,
  unless a supervisor has approved that match.
- Proved: the desk finds exactly the refusals that stand between an inquirer and the rest of a
  person's family group.
- Only tested: that their match with that person names each of those above the consent step, which
  changes no stage or slip. Also that a recheck says "Refused" beside each of their inquiries that it
  lists for the relative, even an open one, unless a supervisor has approved its match.
- Only tested: that a volunteer is told why they can't remove the record, and that the dialog names
  the refusals that it passes on as agreed.

**Missing details never count as disagreement.**

- Proved: a name, age, gender or district that's blank on the inquiry or on the arrival's record is
  never a conflict, and adds nothing to the score. Companions are never a conflict.
- Proved: if the desk finds the given names alike, or the family names, the person is suggested
  however much is missing, unless something conflicts or they've been ruled out. They're suggested
  too if the only conflict is an age that's five years out or less.
- Only tested: which names the desk finds alike. A name of three letters or more is close to a longer
  one that starts with it, so "Ann" finds "Anne". That never makes two inquirers the same.
- Only tested: that an age within five years still shows as a conflict, and that one name doesn't
  outweigh it if that's just an initial, or if something else conflicts too.
- Only tested: swapped names, names with a word left out, that "?" and "unknown" are blanks, that
  naming a companion lowers nobody's score, and that each case is given its own suggestions, from
  among everyone on the register.

**Confirming a match rechecks the inquiries about the rest of that family.**

- Proved: the recheck lists everyone else in the person's family group, and nobody outside it. Each
  one's leads are exactly the open inquiries that they'd be suggested for, at the strength that they
  have now, and any inquiry that's already matched to them is listed too.
- Proved: another open inquiry with the very same inquirer's name gets each relative as a lead, even
  one with no name, unless something conflicts or they've been ruled out. That takes a real name for
  the inquirer, and not "unknown", and a match that no standing refusal keeps from being a lead.
- Only tested: whether an inquiry lists the person as a companion, the strength that a lead had
  before the match, and that the screen shows the recheck.

**Every match needs human confirmation, and undoing it reopens the inquiry.**

- Proved: no change to the register makes a match, other than confirming one, and the page confirms
  only after a yes in a dialog. (The practice cases come with six already made.) Undoing a match
  always works, reopens that inquiry and changes no other, and nothing else ends one. A new match
  starts with no consent and no approval.
- Proved: a match, a correction or a removal is turned away if the record's details have changed
  since it began, as when another tab has corrected them. So is a match with someone who has been
  ruled out.
- Only tested: that the dialog names the person who is then matched, and that each dialog passes on
  the details that it showed.

**A matched person never gets a different name without a yes, and the History shows it.**

A name is different if the given name or the family name changes by more than capitals, accents,
spaces and punctuation. Filling one in counts, and so does blanking it.

- Proved: such a correction is saved only after a yes in a dialog, and is turned away if the person
  has a match that wasn't agreed to, as when another tab has just made one. It adds both names to the
  history of each inquiry that's matched to them. Apart from that, correcting an arrival changes no
  inquiry, so every match, approval and answer is kept.
- Only tested: which names are different, that the dialog shows both names and the inquiries that it
  passes on as agreed, that a no leaves the form as it was typed, that other corrections ask nothing,
  and that a History's earlier entries keep the name that the person had at the time.

**A merge never makes a slip say more about anyone, and never loses a match or a standing refusal.**

- Proved: just after a merge, each slip's news is as it was, or has lost its shelter, or is no news.
  A slip that loses its shelter may gain the warning, which says nothing about the person.
- Proved: every match with either record is with the merged one, and a refusal about either is about
  it. Each match's history gains the merge, and any different name. An inquiry rules out the merged
  record just if it had ruled out both. Matches with other people don't change.
- Proved: a merge withdraws an answer in just three cases. It was on hold, or its inquirer stands
  refused about the other record, or that inquirer is matched to the other record too and the latest
  answer or withdrawal there shares less. Such a refusal also makes the match a child's case with no
  approval. Every other approval is kept.
- Proved: a yes goes on naming a shelter only if its slip named the chosen one just before.
- Proved: the page merges only after a yes in a dialog. Only a supervisor can merge or dismiss a pair
  if either may be a child, is matched in a child's case or has a standing refusal about them, and a
  volunteer can otherwise. A merge is turned away if the details, stays or matched inquiries have
  changed since it began, or if a choice is missing.
- Proved: the lower number stays, at the chosen shelter, and the two family groups join. Nothing else
  changes on anyone else's record. A slip is made of its inquiry's own number and names, its news and
  the last slip, so it never mentions a second record or a merge.
- Only tested: which answer or withdrawal on a match is the latest, which details differ, the merged
  record's details and earlier stays, the transfers that Shelters lists, and that an old number leads
  to the merged record and isn't reused.
- Only tested: the lists of possible duplicates, the notices, that a dismissal lasts, and that the
  dialog shows the records and inquiries that are then merged.

**Where the proofs stop.** They're about calls that return, and none says what a view draws. Those
about the page's handlers rest on Stet's experimental model of a page. A "change" is one of the
register's own methods, so they wouldn't notice code that put back an earlier copy of the whole
register, or code in desk.stet that set the role directly.

**Checked at run time,** as a saved register is read: each match is with someone on the register, and
each answer is that person's, about that inquirer, and not for a stay that's still to come. If not,
the page says that it can't read the register. A save that was edited in other ways is believed.

## Where the brief was silent

- A case is a child's if either side gives an age under 18 or a guess under 22, if the register has
  no age for the person, or if the inquirer is under 18. A match that a supervisor refused is a
  child's case if it's made again, until they approve it.
- A match that's made again on the refused inquiry itself counts as the same match. So once it's
  approved, a volunteer can hear the answer, unless it's a child's case for another reason.
- If a supervisor corrects a refused inquirer's name, the refusal goes with it. Matches under the new
  name become children's cases, and an answer that a volunteer heard on one is put on hold.
- Once a refusal has ended with the person's record, a volunteer can correct or remove its inquiry like
  any other. In an older save whose record has already gone, that still takes a supervisor.
- A volunteer may change the age that an inquiry gives, or whether its inquirer is under 18, so long
  as an inquiry that was a child's still is.
- An age is a whole number of years from 0 to 120, or a blank. A form explains anything else, and
  saves nothing.
- A volunteer may confirm a child's match. The supervisor then approves or refuses it.
- Consent covers one stay at one shelter. After a transfer, the slip says only that the person is
  safe, until they're asked again. Their answer still counts as sharing where they are, so "Say only
  that I'm safe" on a repeat withdraws it. Anyone at the desk can record a withdrawal.
- If a correction makes a case a child's, an answer that a volunteer heard is put on hold. It counts
  again if the age goes back to an adult's, unless it has been withdrawn or reviewed meanwhile.
- A correction that's going to be refused anyway doesn't first ask about its name.
- A message is made of set phrases, so that it can't give away a place or another person.
- A matched inquiry can't be corrected, and neither it nor its person can be removed, until the
  match is undone. Only a supervisor can remove a child's record or inquiry.
- A confirmed person is a lead to their family group, for any inquiry that has the same inquirer's
  name or lists them as a companion. Linking two people joins both of their groups.
- In a merge, two names that differ only in capitals, accents, spaces and punctuation are one name,
  spelled as on the lower number. A name such as "unknown" is a blank, but half a name isn't, so
  "Elena" and "Elena Kowalska" take a choice. So do "36" and "about 36".
- A merge is turned away if anything has been recorded on a matched inquiry since its dialog opened,
  even an answer or a slip that was handed over.
- Someone who was marked as different from either record stays different from the merged one.
- If the refused inquiry itself has since been matched to the other record, a merge makes that the
  refused match made again.
- An answer that was withdrawn because of a repeat limits a new repeat as much as its cause did. (In
  an older save, that's taken to be a no.) One that a merge withdraws limits it only as the answer
  itself would, since the person didn't take it back.

## Limits

**Working as** is a switch and not a sign-in, and whoever has the browser can read the register, so
don't put real people in it. The five shelters and five districts are fixed. With 500 arrivals and
150 open inquiries, a change took about a quarter of a second, and a merge no longer. Looking for
duplicates adds about 0.05 seconds to opening **Arrivals** or **Supervisor**.

The desk still misses some like names. Unless two names sound alike or are a letter or two apart, the
shorter has to be the first three letters or more of the longer, or both have to be on a short list
of nicknames. So "Jo" misses "Joanna", "Kris" misses "Christopher", "Tina" misses "Christina" and
"Jeff" misses "Geoffrey". It also ties some that differ, such as "Ann" and "Annika". The words that
count as a blank, such as "unknown", are a short list too. The rules of sound suit Latin spellings,
and names in different scripts are left for a person to compare. Two letters are enough to be one
word of a longer name, so "Li" fits "Li Wei", and "de" alone fits "de Souza".

If the browser can't save, the page says so, and a reload then loses the change, even a withdrawal.
Escape or a reload discards a form's typing. The exact time of an entry in a History shows only
under the mouse.

A slip with no news has to read as if nobody was found, so it doesn't warn a relative who holds a
wrong address. Once it's handed over, it's the last slip, and later ones don't either.

The desk can't know that two inquirers are one person, so repeats go by the name alone, and not by
the relation or the contact. A no to "Marta Kowalska" doesn't reach an inquiry from "Marta
Kowalski", "M. Kowalska" or "Kowalska Marta", which has to be withdrawn by hand. Two people who
share a name count as one, so a no to either withdraws the other's yes.

A no or a refusal reaches a second record of the same person once the two are merged, and not before.
Until then, a volunteer can match that inquirer to the second record and take a yes. A refused
inquirer's matches with other people go ahead as usual, and only those in the same family group name
the refusal. That goes by the group as it is now, so a volunteer who unlinks someone takes the notice
away, though the refusal stands.

A register that was saved in the first version's format is brought into line as it opens: a yes from
an earlier stay stops naming the shelter, and one that a repeat later overruled is withdrawn. That
goes by the saved times and histories, so it can't see an inquiry that was removed. It's proved
never to make up an answer, a match or an approval, or to end a refusal. Which answers it ends is
only tested. In a save from the first or second version, each standing refusal then reaches its
inquirer's other matches, which puts on hold any answer that a volunteer heard there. Its
histories keep the names that people have as it opens. The first two versions of the page can't read
what this one saves. The one before merges can't once a merge is in a History, and otherwise forgets
dismissals and old numbers, and counts a merge as a transfer.

## The code

| In site/src | |
|-|-|
| rules/ | The register, the matching, the merge and the slip, with their claims. It has no vars or views. |
| practice/ | The invented flood, and the exercises. |
| app.stet | The claims about what any handler may do. |
| desk.stet | The saved register, and the role. |
| case/, duplicates/, screens/, forms/, parts/ | The views. |

The page uses Stet's look, data table, dialogs, tabs, menus, toasts, combobox, avatars and icons. The
side-by-side comparison isn't a data table or a diff view, since its few rows are never sorted, and
what it draws is a verdict between two values and not a change to a text. Possible duplicates are a
list of links, with no columns for a table. Family groups are flat, so they don't use the tree view,
and a transfer is a form and not a drag with extra/sortable, since it has to ask who else is moving.
