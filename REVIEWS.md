# Reviews

## 2027-01-08, of c7ded67

Two small bugs. No wrong total was found for birds that are named as the checklist names them.

### Bugs

**1. An open correction vanishes, with its typing, if another tab removes the party.**

- Input: open the example in two tabs. In the first, edit the Ridge party's Dark-eyed Junco (Oregon), and type a description under "What was seen". In the second, remove the Ridge party. Go back to the first.
- Right: the dialog stays, with her words, and says why they can't be saved. README.md says that an edit isn't saved if another tab has changed the party or sighting, "and the dialog says so". It does just that if the other tab removes only the sighting.
- Seen: the dialog is gone, the list shows the Marsh party, and there's no message. The description is lost, and Undo in the second tab doesn't bring it back. The same happens if the second tab starts a blank count, or if it moves the junco to the Marsh party before removing the Ridge party, when the sighting is still in the count.

**2. The plural of a subspecies' checklist name becomes a second bird.**

- Input: in the example, add 22 "Dark-eyed Juncos (Slate-colored)" for the Village party, with no time. The list offers only to write it in. Tick "It's the bird's full name", and choose "A subspecies of Dark-eyed Junco".
- Right: it's the checklist's Dark-eyed Junco (Slate-colored), since README.md says that "Case, punctuation and plurals don't make a name different". Without the "s", it's an ordinary sighting and gets a card with the Ridge party's 22.
- Seen: it's a separate bird, rare and unconfirmed. It gets no card, and can't be joined to the Ridge party's 22 by hand, so that flock counts twice. "Dark-eyed Juncos (Oregon)" likewise gets a line of its own in the return, and is handed back if it's pasted. The write-ins "Fox Sparrow (Red)" and "Fox Sparrows (Red)", each a species of sparrow, add two species with no question.

### For the owner to decide

Each was seen, and may be deliberate.

- **A move can part a shared flock with no warning** (README.md's open question). Move the Ridge party's 85 Canada Geese to the Marsh party, and 1,506 birds become 1,591. The message only says "Moved". Moving them back leaves 1,591, with a card to answer again.
- **Removing a party can take more than the question said.** While "Its 8 sightings will be removed too" is open, move the Snowy Owl to the Ridge party in another tab. "Remove" then takes 9, with the described owl. Undo brings them back.
- **A description stays when the bird is corrected.** Make the Snowy Owl a King Eider, and the eider is "Described" by the owl's words. Any words count, so "no idea" confirms a rarity too.
- **A pasted "05:50" can become the evening.** For a party that was out from 6 AM to 6 PM, "1 great horned owl 05:50" is read as 5:50 PM, despite its 0. README.md doesn't give this rule.
- **Some notes are read as another bird or number.** Pasted, "200 snow" is 200 Snowy Owls, "mallard 1030" is 1,030 Mallards, and "2 salt marsh sparrow" is 2 unidentified sparrows. Each reading is shown first. "200 snows" is handed back if it's pasted, but the form adds it as 200 Snowy Owls.
- **A spelling can add a species.** The write-ins "Ross's Goose" and "Ross' Goose" are two, though the list offers the first while the second is typed.
- **A high number that's entered in parts asks for nothing.** Three lines of 150 American Robins for one party are all ordinary, while the example's 420 need a description.
- **The groups are wide.** An unidentified sparrow adds no species beside a Dark-eyed Junco, and nor does an unidentified thrush beside an American Robin.

### What was tried

All of it was on the built page, in Chromium.

- About 1,000 random moves, answers, splits, removals and Undos, on 36 counts with mixed flocks, subspecies, and times and numbers at the limits. After each, the species, the birds, the rate and the numbers of cards and marks matched a separately written model. The figures on the buttons and the CSV file's totals were right too.
- Moving: the place that shows as each party is chosen, the keyboard, a half-typed time, a double click, and the only row on a list's second page.
- Typing: odd numbers, breaks and dates, about 40 odd pasted lines, and formulas, quotes and line breaks in the CSV file.
- Saving: a file saved and opened again, one cut short, one with a byte order mark, two tabs, and full storage, which shows a notice.
- The print styles in dark mode, two far time zones, and counts of up to 2,000 sightings, where no step took 2 seconds.
