# Family Reunification Desk

After a flood, relatives come to a help desk to ask about people who may have registered at a
shelter. This page is that desk, for volunteers to practice on. It suggests matches despite
misspellings, nicknames, swapped names and guessed ages, shows what agrees and what conflicts, and
shares a location only with consent. Everyone in it is invented.

## Running it

The page has no server, and keeps its register in your browser. It's written in Stet, whose pages
are experimental. Run these commands in this folder.

    stet run --watch    # serves it at http://127.0.0.1:8080
    stet test           # runs the tests, some of them in Chromium
    stet prove          # proves the claims
    stet release        # writes site/dist, for a host that answers unknown paths with index.html

## A first case

The page opens with practice cases. In the first, Q-001, Samira Haddad is looking for her brother,
whose name was taken down as Yusuf Hadad.

1. Under **Practice shift**, click **See past a spelling**. The desk suggests Youssef Haddad as
   "Strong", and sets each detail that Samira gave beside what the register says.
2. Click **Confirm match**, and then **Yes, it's them**. The slip on the page still has no news,
   since nobody has asked Youssef what she may be told.
3. Answer for him. Choose **Say that I'm safe, and where**, tick **I am well.**, and click **Record
   their answer**.
4. Click **Copy**. This is her slip, which is the only thing that's meant for her eyes:

       For Samira Haddad (Q-001)
       Yusuf Hadad is safe.
       They have agreed to our telling you that they are at Hillcrest School, 14 Beacon Road, by the gym entrance.
       Their message: I am well.

5. Click **Mark as handed over**, and the case is "Answered".

The match has also turned up a "New lead" to Samira's niece, which is the next of the seven
exercises. A child's case takes a supervisor, so switch **Working as** to play that part. The arrow
beside that switch starts over, with the practice cases or an empty register. People, family groups
and transfers are kept under **Arrivals** and **Families**, and **Shelters** maps them.

## What's proved, in short

A rule that's *proved* is a claim in the code, which Stet shows to be true for every input. One
that's *only tested* has been tried on examples. The desk's main promises are proved:

- A slip's news names a shelter only if that person agreed to that inquirer hearing of it.
- In a child's case, a slip has no news until a supervisor has approved the match and heard the
  answer.
- A blank never counts as disagreement.
- Someone has to confirm each new match, and undoing it reopens the inquiry.

What the screens show, what gets printed and which names count as alike are only tested. Below, a
rule is proved only where that's said, and [Limits](#limits) says what can still go wrong.

## Words

- An **arrival**, or a record, is someone who has registered at a shelter, such as A-101. The rules
  go by the record, so someone with two records counts as two people until those are merged.
- A **stay** is one spell at one shelter. Every transfer starts a new stay, even a move back.
- An **inquiry**, or a case, is one relative's question about one person, such as Q-001. That
  relative is the **inquirer**. It's **open** until someone confirms a **match** with an arrival.
- An **answer** is what the person lets that inquirer be told: where they are (a **yes**), only that
  they're safe, or nothing (a **no**).
- A **slip** is the note that the inquirer is given. Its **news** is one of three things: where the
  person is, only that they're safe, or no news.
- The **last slip** is the latest that was marked as handed over on the present match. Printing or
  copying doesn't count.
- Two inquirers are **the same** if their names differ only in capitals, accents, spaces and
  punctuation. Two of their inquiries are **repeats** if both are matched to the same arrival.
- A **child's case** is one that needs a supervisor, usually because someone in it may be under 18.
- An answer is **on hold** if its case has become a child's since it was given, and a supervisor
  hasn't both approved the match and heard it. It's kept, but the slip has no news.
- A **refusal** is a supervisor's decision that an inquirer is to be told nothing of a person. It
  **stands** from then until a supervisor ends it. A change that the desk won't make is **turned
  away**, which is another thing.
- A **lead** is a suggestion that a confirmed match gives for someone else in that family group.

## The rules

### Suggestions

An age is a whole number of years from 0 to 120, or a blank. A form explains anything else, and
saves nothing.

Proved:

- A name, age, gender or district that's blank on either side is never a conflict, and adds nothing
  to the score. Companions are never a conflict.
- If the desk finds the given names alike, or the family names, the person is suggested however much
  is missing, unless something conflicts or they've been ruled out. They're suggested too if the
  only conflict is an age that's five years out or less.

Only tested:

- The desk finds like names, even swapped or with a word left out. A name of three letters or more
  is close to a longer one that starts with it, so "Ann" finds "Anne". That never makes two
  inquirers the same. "?" and "unknown" are blanks.
- An age within five years still shows as a conflict. One name doesn't outweigh it if that's just an
  initial, or if something else conflicts too. A different district isn't forgiven in this way.
- Naming a companion lowers nobody's score, and each case is given its own suggestions, from among
  everyone on the register.

### Matches, corrections and removals

A matched inquiry can't be corrected, and neither it nor its person can be removed. A correction
gives someone a different name if the given or the family name changes by more than capitals,
accents, spaces and punctuation, so filling one in or blanking it counts. A correction that's going
to be turned away doesn't first ask about its name.

Proved:

- Only confirming makes a match, and the page confirms only after someone agrees in a dialog. (The
  practice cases come with six already made.) A new match has no answer and no approval.
- Undoing a match always works, reopens that inquiry and changes no other. Nothing else ends one.
- A match, a correction or a removal is turned away if the record's details have changed since it
  began, as when another tab has corrected them. So is a match with someone who has been ruled out.
- A matched person gets a different name only after someone agrees in a dialog, and not if they have
  a match that wasn't agreed to. Both names go in the History of each matched inquiry. Apart from
  that, correcting an arrival changes no inquiry, so every match, approval and answer is kept.
- Only a correction or a merge alters an age, and only a removal or a merge takes a record away.
  Starting over erases everything, and anyone can do it after agreeing in a dialog.

Only tested:

- The dialog names the person who is then matched, and each dialog passes on the details that it
  showed.
- Other corrections ask nothing. The dialog about a different name shows both names and the
  inquiries that it passes on as agreed, and going back leaves the form as it was typed. A History's
  earlier entries keep the name that the person had at the time.

### Consent and slips

Anyone at the desk can withdraw an answer. A message is made of set phrases, so that it can't give
away a place or another person.

Proved:

- A slip's news names a shelter only if the person is there now, and agreed during this stay to this
  inquirer hearing of it. Someone who did agree gets it named, unless a supervisor is still needed
  or has refused.
- After any transfer, a slip that named a shelter says only that they're safe, with their message.
  The case then waits for a new answer. Only a transfer or a merge moves anyone, and just the person
  that it's for.
- A slip depends only on its inquiry's number and names, its news and the last slip. So someone who
  said no, or hasn't answered, gets the very same slip as someone who was never found, and no slip
  mentions a second record or a merge. One that names no shelter is the same wherever the person is
  or has been, and no transfer changes it.
- Answers come only from the consent form and the practice cases. The register accepts one from any
  role that may hear it, unless it's about another inquirer, or names the shelter of another stay.
  Only another answer, a withdrawal, a supervisor's decision, an undo or a merge erases one.
- Neither a slip's words nor its copied text has a shelter's name or address, other than the one in
  its news, or one that was typed into the inquirer's name or the name that they asked for. The page
  copies nothing but a slip's text.
- A slip that's out of date in any way can't be marked as handed over.

Only tested:

- The form records the answer that was ticked and the stay that it was asked in, and the page offers
  to withdraw every answer, even one that's on hold.
- The transfer form moves those who are ticked. Relatives at the same shelter start out ticked.
- A case shows and copies its own slip. The screen and the print have the same lines as the copied
  text, in the same order, and just the letterhead and the small print besides.
- In Chromium, printing a case gives the slip alone, even with a dialog open. The browser may add
  the page's address and title, which have only the inquiry's number and the name that was asked
  for. The other screens are for staff, and print as they show.

### The warning about an earlier address

If the last slip named a shelter, and this one has news but doesn't name that shelter, it has a line
of its own before any message: "Don't rely on the address on your earlier slip." That's so whether
or not the person has moved, so it says nothing about where they are.

Proved:

- A slip has the warning in just that case, after a merge too. So every slip with news has it if the
  last one's address is wrong.
- Only a handover changes which slip is the last, and it always ends the warning. A new match starts
  with no last slip.
- In the copied text, the warning starts the line after "They have agreed to...".

Only tested:

- The warning has those words, the copied text doesn't have it otherwise, and the screen and the
  print agree with that text. An old save's slips follow the same rule.

### Repeats

A no counts on every repeat, and a yes only where it was given. A withdrawal or a refusal shares
nothing. A yes from an earlier stay still shares more than "Say only that I'm safe".

Proved:

- When an answer, a withdrawal or a refusal is recorded, each repeat whose answer shares more loses
  that answer. It keeps its match and any approval, and its History names the cause. No other
  inquiry changes, except that a [refusal](#refusals) spreads.
- An answer never makes another inquiry's slip say more, and a repeat that lost its answer has none
  until a new one is recorded on it.
- Inquirers whose names are the same letter for letter always count as the same, even "Unknown".

Only tested:

- Comparing names ignores just capitals, accents, spaces and punctuation, and the History has the
  right words.

### Children's cases

A case is a child's if either side gives an age under 18 or a guess under 22, if the register has no
age for the person, or if the inquirer is under 18. A refusal can make one too. A volunteer may
confirm the match, and a supervisor then approves or refuses it. A volunteer may change an inquiry's
age, or whether its inquirer is under 18, within the rules below.

If a correction makes a case a child's, an answer that a volunteer heard is put on hold. It counts
again if the age goes back to an adult's, unless it has been withdrawn or reviewed meanwhile.

Proved:

- The slip has no news until a supervisor has both approved the match and heard the answer, and a
  volunteer can do neither. The case is "With supervisor" until then, unless they refuse it.
- If an arrival's age is a child's or missing, a volunteer can correct it only to a child's, whether
  or not they're matched. Nor can they correct an inquiry so that it stops being a child's.
- Only a supervisor can remove someone who may be a child, or an inquiry that gives a child's age or
  comes from a child.
- Each approval, refusal, answer, correction, removal, merge and dismissal of a duplicate is put
  down to the desk's role at the time. Only the **Working as** switch picks a role, though starting
  over goes back to a volunteer. (The practice cases are a volunteer's work.)

Only tested:

- The switch passes on the role that was picked, and a reload or another tab starts as a volunteer.
  The History's other entries have the right role, and the supervisor's lists the right cases.

### Refusals

A refusal **begins** when a supervisor refuses a match. It goes on standing if the match is undone,
and making it again on that inquiry counts as the same match. So once that's approved, a volunteer
can hear the answer, unless it's a child's case for another reason.

It **spreads** to that inquirer's other matches with the person, earlier or later, by making each a
child's case. That puts on hold any answer that a volunteer heard. If a supervisor corrects the
inquirer's name, the refusal goes with it, and spreads again.

It **ends** only when a supervisor approves that match after all, or removes its inquiry or the
person's record. Once it has ended with the record, a volunteer can correct or remove its inquiry
like any other.

Proved:

- After a refusal, that inquiry's slip has no news of that person, and no answer is taken, until a
  supervisor approves. If the match is made again, it's a child's case whatever the ages are.
- A standing refusal spreads to all of those matches, and to no other. Each stays a child's case
  until it's undone. It keeps any approval, unless a merge spread the refusal, and gets none from
  another inquiry. So while it stands, that inquirer gets news of the person only if a supervisor
  has approved that very match and heard its answer.
- Short of starting over, nothing that a volunteer does ends a refusal. They can't remove its
  inquiry or the record that it's about, or correct the inquiry to another inquirer's name.
- A supervisor who removes that record ends just the refusals about it, and is turned away if one
  stands that wasn't agreed to, as when another tab has just made it.
- While a refusal stands, no match between that inquirer and that person is a lead to anyone, unless
  a supervisor has approved that match.
- The desk finds exactly the refusals that stand between an inquirer and the rest of a person's
  family group.

Only tested:

- The case of that inquirer and person names each of those family refusals above the consent step,
  which changes no stage or slip. A recheck of the family says "Refused" beside each of that
  inquirer's inquiries that it lists for the relative, even an open one, unless a supervisor has
  approved its match.
- When a refusal spreads to a new match, the dialog says where the case goes next, and the
  supervisor's step names the refusal.
- A volunteer is told why they can't remove the record, and the dialog names the refusals that it
  passes on as agreed.
- Refusals are spread as an older save opens, which the proofs above rely on.

### Leads to the family

Confirming a match rechecks the inquiries about the rest of that family. The person is a lead to
their family group, for any inquiry that lists them as a companion or has the same inquirer's name.
Unlike repeats, leads ignore digits in that name and need a real one, so "Unknown" isn't "Unknown".
Linking two people joins both of their groups.

Proved:

- The recheck lists everyone else in the person's family group, and nobody outside it. Each one's
  leads are exactly the open inquiries that they'd be suggested for, at the strength that they have
  now, and any inquiry that's already matched to them is listed too.
- Another open inquiry with the very same real name for its inquirer gets each relative as a lead,
  even one with no name, unless something conflicts, they've been ruled out, or a refusal keeps the
  match from being a lead.

Only tested:

- The desk notices when an inquiry lists the person as a companion, and the screen shows the
  recheck, with the strength that a lead had before the match.

### Duplicates and merges

Two arrivals are **possible duplicates** if, compared as for an inquiry, both names agree or are
close, even swapped, and nothing conflicts. **Arrivals** lists each pair, and both records and their
matched cases say so. From a record, anyone can compare it with any other, and then merge the two or
dismiss them as **Different people**. A merge can't be undone.

The matches, answers and refusals of both count as the merged person's, and not as new ones. The
companions, descriptions and stays of both are kept, and no transfer is added. Someone who was
marked as different from either record stays different from the merged one.

A blank is filled from the other record, and whoever merges chooses where the name, age, gender,
district or shelter differs. Names that differ only in capitals, accents, spaces and punctuation are
one name, spelled as on the lower number. "Unknown" is a blank, but half a name isn't, so "Elena"
and "Elena Kowalska" take a choice. So do "36" and "about 36".

Where two inquiries become repeats, each one's latest answer or withdrawal limits the other, even if
it came first. An answer that was withdrawn because of a repeat limits as much as its cause did. One
that a merge withdrew for another reason limits only as the answer itself would, since the person
didn't take it back. If a refused inquiry has since been matched to the other record, the merge
makes that the refused match made again.

Proved:

- A merge never makes a slip say more about anyone. Each slip's news stays as it was, loses its
  shelter, or becomes no news. A yes goes on naming a shelter only if it named the chosen one just
  before.
- Every match with either record is with the merged one, and a refusal about either is about it.
  Each match's History gains the merge, and any different name. An inquiry rules out the merged
  record just if it had ruled out both. Matches with other people don't change.
- A merge withdraws an answer in just three cases. It was on hold, or its inquirer stands refused
  about the other record, or a new repeat's latest answer or withdrawal shares less. Such a refusal
  also makes the match a child's case with no approval. Every other approval is kept.
- Only a supervisor can merge or dismiss a pair if either may be a child, is matched in a child's
  case or has a standing refusal about them. Otherwise a volunteer can.
- The page merges only after someone agrees in a dialog. A merge is turned away if a choice is
  missing, or if the details, the stays or the matched inquiries have changed since it began, even
  by an answer or a handover.
- The lower number stays, at the chosen shelter, and the two family groups join. Nothing else
  changes on anyone else's record.

Only tested:

- The desk works out which answer or withdrawal is the latest, which details differ, the merged
  record's details and earlier stays, and the transfers that **Shelters** lists. An old number leads
  to the merged record, and isn't reused.
- The lists and notices show the possible duplicates, a dismissal lasts, and the dialog shows the
  records and inquiries that are then merged.

### Saved registers

As a save is read, the page checks that each match is with someone on the register, and that each
answer is that person's, about that inquirer, and not for a stay that's still to come. If not, it
says that it can't read the register. A save that was edited in other ways is believed.

An older save is brought up to date as it opens. This is version 3.

- In a save from version 1, a yes from an earlier stay stops naming the shelter, and an answer that
  a repeat later overruled is withdrawn. That goes by the saved times and histories, so it can't see
  an inquiry that was removed. It's proved never to make up an answer, a match or an approval, or to
  end a refusal. Which answers it ends is only tested.
- In one from version 1 or 2, each standing refusal spreads, and the histories keep the names that
  people have as it opens.
- If an answer was withdrawn because of a repeat, and the save doesn't say what that allowed, it's
  taken to have been a no. If a refusal is about a record that has already gone, it still takes a
  supervisor to remove its inquiry or change who is asking.

### Where the proofs stop

The proofs are about calls that return, and none says what a view draws. Those about the page's
handlers rest on Stet's experimental model of a page. A "change" is one of the register's own
methods, so they wouldn't notice code that put back an earlier copy of the whole register, or code
in desk.stet that set the role directly.

## Limits

**Working as** is a switch and not a sign-in, and whoever has the browser can read the register, so
don't put real people in it.

### A no or a refusal can be got round

- The desk goes by the inquirer's name, and not by the relation or the contact. A no to "Marta
  Kowalska", or a refusal of her, misses "Marta Kowalski", "M. Kowalska" and "Kowalska Marta", whose
  answers have to be withdrawn by hand. Two people who share a name count as one, so a no to either
  withdraws the other's yes.
- It also goes by the record, so a no or a refusal misses a second record of the same person until
  the two are merged. Meanwhile a volunteer can match that inquirer to the second record and take a
  yes. If the match that had the no is undone first, the merge doesn't bring that no over.
- A refused inquirer's matches with other people go ahead as usual, so a parent's yes can name the
  shelter that they share with the child. Only a match in the same family group names the refusal,
  and unlinking the relative takes that notice away, though the refusal stands.
- Asking again gets round a supervisor who hasn't decided yet. If only the inquirer said that the
  person is a child, they can ask again with no age, and a volunteer can take a yes.
- A volunteer can give an approved child's record another name, by saying that it's the same person.
  The approval and the answer stay, and no supervisor is asked. A volunteer can also take a child
  off the supervisor's list of children who are alone, by linking any adult at that shelter.
- If a child's refused match is undone and made again, the supervisor's step gives only the reason
  that it's a child's case, such as their age. The refusal shows just in the History.

### A relative can keep a wrong address

- A slip with no news has to read as if nobody was found, so it has no warning. Once it's handed
  over, it's the last slip, and later ones have none either.
- A relative who asks again isn't warned on the new inquiry. If the answer there is "Say only that
  I'm safe", the earlier slip loses its news, so neither warns them.

### The search can miss someone

- Unless two names sound alike or are a letter or two apart, the shorter has to be the first three
  letters or more of the longer, or both have to be on a short list of nicknames. So "Jo" misses
  "Joanna", "Kris" misses "Christopher", "Tina" misses "Christina" and "Jeff" misses "Geoffrey".
- The desk also ties some names that differ, such as "Ann" and "Annika". Two letters are enough to
  be one word of a longer name, so "Li" fits "Li Wei", and "de" alone fits "de Souza".
- The words that count as a blank are a short list. "Mrs" or "Can't remember" as a given name is a
  conflict, and can hide the person.
- The rules of sound suit Latin spellings, and names in different scripts are left for a person to
  compare.
- A merge forgets the name that wasn't chosen, so an inquiry for that name may stop finding them.
- Someone who was ruled out while they had no name stays ruled out when they give it, even if it's
  the very name that was asked for. Only the "Ruled out" line on that inquiry shows it.

### Saving, and the rest

- If the browser can't save, the page says so, and a reload then loses the change, even a
  withdrawal. Escape or a reload discards a form's typing.
- In the earliest saves, undoing a match ended its refusal. Such a refusal still shows in the
  History, but doesn't stand.
- Versions 1 and 2 of the page can't read what this one saves. The page from before merges can't
  once a merge is in a History, and otherwise forgets dismissals and old numbers, and counts a merge
  as a transfer.
- After a merge at another shelter, staff read "They have moved since they agreed", though there was
  no transfer.
- The five shelters and five districts are fixed. The exact time of an entry in a History shows only
  under the mouse.
- With 500 arrivals and 150 open inquiries, a change or a merge took about a quarter of a second.
  With 150 matched inquiries besides, and many names alike, a change took about a second. Looking
  for duplicates adds about 0.05 seconds to opening **Arrivals** or **Supervisor**.

## The code

| In site/src | What it has |
|-|-|
| rules/ | The register, the matching, the merge and the slip, with their claims. It has no vars or views. |
| rules/register.stet | The register's type, and the claims that every change has to keep. |
| rules/register/ | The changes, in a file each for arrivals, inquiries, matches, answers, refusals, merges and saves. |
| practice/ | The invented flood, and the exercises. |
| app.stet | The claims about what any handler may do. |
| desk.stet | The register as this browser keeps it, and the role. |
| case/, duplicates/, screens/, forms/, parts/ | The views. |
| desk_work.tests | One helper for each step that the page's tests take. |
| old_saves/ | Saves that older versions wrote, and the tests that open them. |

A spec function or a test's model may look like a copy of the code that it checks. Keep the two
apart, so that one mistake can't change both.

The page uses Stet's look, data table, dialogs, tabs, menus, toasts, combobox, avatars and icons.
The side-by-side comparison isn't a data table or a diff view, since its few rows are never sorted,
and what it draws is a verdict between two values and not a change to a text. Possible duplicates
are a list of links, with no columns for a table. Family groups are flat, so they don't use the tree
view, and a transfer is a form and not a drag with extra/sortable, since it has to ask who else is
moving.
