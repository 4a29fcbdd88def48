# Family Reunification Desk

After a flood, relatives come to a help desk to ask about people who may have registered at a
shelter. This page is that desk, for volunteers to practice on. It suggests matches despite
misspellings, nicknames, swapped names and guessed ages, shows what agrees and what conflicts, and
shares a location only with consent. Everyone in it is invented.

It runs in the browser with no server, and keeps the register in that browser. It's written in
Stet, whose pages are experimental.

    stet run --watch    # serves it at http://127.0.0.1:8080
    stet prove          # proves the claims
    stet test           # runs the tests, some of them in Chromium
    stet release        # writes site/dist, for a host that answers unknown paths with index.html

## Using it

Start with the seven exercises under **Practice shift** on the first screen. A case goes like this:

1. **Take an inquiry**, and read each suggestion beside it. Confirm one, or rule it out.
2. A child's case goes to a supervisor. Switch **Working as** to play that part.
3. Ask the person what this inquirer may be told: where they are, only that they're safe, or nothing.
4. Print, copy or hand over the slip. It's the only thing that's meant for the inquirer's eyes.
5. Follow the leads that the match has turned up for the rest of the family.

Arrivals, family groups and transfers are kept under **Arrivals** and **Families**, and **Shelters**
maps them. The arrow beside **Working as** restarts the practice, or empties the register.

## The rules that it keeps

**A slip never reveals a location without that person's consent for that inquirer.**

- Proved: a slip's news names a shelter only if the person is there now, and agreed during this stay
  to this inquirer hearing of it. Someone who did agree gets it named, unless a supervisor is still
  needed or has refused. After any transfer, even back again, such a slip says only that they're
  safe, with their message. Someone who said no, or hasn't answered, gets the same news as someone
  who was never found. No change to the register makes a consent, other than recording one.
- Only tested: that the form records the answer that was ticked and the stay that it was asked in,
  that a case waits for a new answer after a transfer, and the words that the news is put into, on
  screen and when copied. That printing gives the slip alone was checked by hand.

**A no counts on every repeat of an inquiry, and a yes only where it was given.**

Two inquiries are repeats when they're matched to the same arrival, and the inquirers' names are the
same apart from capitals, accents, spaces and punctuation. An answer shares nothing, only that
they're safe, or where they are, and a withdrawal or a supervisor's refusal counts as sharing
nothing.

- Proved: when one of those is recorded, each repeat whose answer shares more loses that answer, so
  no repeat's slip says more. It keeps its match and any approval, and its history names the cause.
  No other inquiry changes, so an answer never makes another slip say more, and only recording a new
  answer gives it one again.
- Only tested: which inquiries are repeats, and the words in the History.

**Children's cases always go to a supervisor.**

- Proved: in a child's case the slip has no news until a supervisor has both approved the match and
  heard the answer, and a volunteer can't approve one. Nor can a volunteer correct a recorded age, or
  an inquiry, so that it stops being a child's.
- Only tested: the supervisor's lists, and that each change is put down to the role that's chosen.

**Missing details never count as disagreement.**

- Proved: a name, age, gender or district that's blank on either side is never a conflict, and adds
  nothing to the score. Companions never count against a match. Given names that are alike, or family
  names, get a person suggested however much is missing, unless something conflicts or they've been
  ruled out.
- Only tested: which names are alike, swapped names, that "?" and "unknown" are blanks, that the
  right records are fed to the comparison, and the family recheck.

**Every match needs human confirmation, and undoing it reopens the inquiry.**

- Proved: no change to the register makes a match, other than confirming one, and the page confirms
  only after a yes in a dialog. (The practice cases come with six already made.) Undoing a match
  always works, reopens that inquiry and changes no other. A new match starts with no consent and no
  approval.
- Only tested: that the dialog names the person who is then matched.

The proofs about the page's handlers rest on Stet's experimental model of a page.

## Where the brief was silent

- A case is a child's if either side gives an age under 18 or a guess under 22, if the register has
  no age for the person, or if the inquirer is under 18. A volunteer may fill in a missing age.
- An age is a whole number of years from 0 to 120, or a blank. A form explains anything else, and
  saves nothing.
- A volunteer may confirm a child's match. The supervisor then approves or refuses it.
- Consent covers one stay at one shelter. After a transfer, the slip says only that the person is
  safe, until they're asked again. Their answer still counts as sharing where they are, so "Say only
  that I'm safe" on a repeat withdraws it. Anyone at the desk can record a withdrawal.
- A message is made of set phrases, so that it can't give away a place or another person.
- A matched inquiry can't be corrected, and neither it nor its person can be removed, until the
  match is undone. Only a supervisor can remove a child's record or inquiry.
- A confirmed person is a lead to their family group, for any inquiry that has the same inquirer's
  name or lists them as a companion. Linking two people joins both of their groups.

## Limits

**Working as** is a switch and not a sign-in, and whoever has the browser can read the register, so
don't put real people in it. The five shelters and five districts are fixed. Nicknames come from a
short list, the rules of sound suit Latin spellings, and names in different scripts are left for a
person to compare. With 500 arrivals and 150 open inquiries, a change took about 0.7 seconds.

The desk can't know that two inquirers are one person, so repeats go by the name alone, and not by
the relation or the contact. A no to "Marta Kowalska" doesn't reach an inquiry from "Marta
Kowalski", "M. Kowalska" or "Kowalska Marta", which has to be withdrawn by hand. Two people who
share a name count as one, so a no to either withdraws the other's yes.

A register that was saved in the first version's format is brought into line as it opens: a yes from
an earlier stay stops naming the shelter, and one that a repeat later overruled is withdrawn. That
goes by the saved times and histories, so it can't see an inquiry that was removed. It's proved
never to make up an answer. Which answers it ends is only tested.

## The code

| In site/src | |
|-|-|
| rules/ | The register, the matching and the slip, with their claims. It has no vars or views. |
| practice/ | The invented flood, and the exercises. |
| desk.stet | The saved register, and the role. |
| case/, screens/, forms/, parts/ | The views. |

The page uses Stet's look, data table, dialogs, tabs, menus, toasts, combobox, avatars and icons. The
side-by-side comparison isn't a data table or a diff view, since its few rows are never sorted, and
what it draws is a verdict between two values and not a change to a text. Family groups are flat, so
they don't use the tree view, and a transfer is a form and not a drag with extra/sortable, since it
has to ask who else is moving.
