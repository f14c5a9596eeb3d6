# Bird Count Field Return

A form for the area leader of a volunteer bird count. It turns the notes of several walking parties into one return: it asks for evidence on unusual sightings, settles flocks that two parties saw, and counts species correctly when some birds were only "a gull". The area, Tern Hollow, and its seasonal expectations are made up.

It runs in the browser with no server. It's written in Stet, whose pages are experimental, and has only been tried in Chromium.

    stet run --watch    # serves the page, and prints its address
    stet test           # needs Node 22.15 or later, and Chromium
    stet prove
    stet release        # writes the site to site/dist

## Using it

The first visit opens an example. Choose **start your own** for a blank count.

1. **Parties.** Set the date, and add each party with its hours. Pick its stops on the map.
2. **Sightings.** Type a name, a four-letter code or just "duck", or paste a party's notes. A bird that the checklist lacks can be written in, and the form asks first if its name looks vague. A description section opens for a rare bird or a surprising number. To move a sighting to another party, edit it.
3. **Flocks.** Say whether each suggested pair or mixed flock was one flock, or join two sightings yourself.
4. **Evidence.** Fill in the descriptions that are still missing.
5. **Return.** Print it, or download it as CSV. The file ends with a row for each sighting in a shared flock.

Each change is saved in the browser, and the last 100 can be undone until the page is reloaded or another tab changes the count. One Undo takes back what was typed since the focus last came into that box, whether it's a description, the area leader or the date. Ticking the photo box is an Undo of its own. A count can also be saved to a file and opened elsewhere. A file that lacks the list of parties or the list of sightings is refused, like any other that can't be read.

Typing that hasn't been added or saved lasts only as long as the page, so the browser asks before leaving it. Pasted lines that haven't been added wait in their party's box. They stay with it if it's renamed, come back with it on Undo, and never turn up for another party. Their dialog closes if another tab removes the party. Opening a count keeps them only for a party that's exactly alike, on the same date. An edit isn't saved if another tab has changed the same party or sighting since its dialog opened, and the dialog says so. Whatever another tab does, an edit's dialog stays open with its typing until it's closed, and so does a description section that has been typed in.

## Rules that the brief leaves unsaid

- **Two sightings can be joined if they're by different parties and their names agree,** whatever else their flocks hold. So a flock may have several species, and several sightings by one party. A party's own sightings are always different birds.
- **A shared flock counts as the fewest birds that account for every party's notes.** From the most exact names outward, a name and all under it get the most that one party saw under it, or what the names under it already have if that's more. Its own line gets the difference. So 60 unidentified gulls shared with 48 Herring Gulls come to 48 and 12, and with 15 Ring-billed as well, to 48, 15 and 0.
- **A sighting stays in a shared flock exactly while another party has a sighting there whose name agrees with it.** Otherwise it's on its own. That's applied after a correction, a move, a change of kind, a split or a removal, in the same Undo. Those that stay are one flock, even if nothing links its species any more.
- **A sighting is moved by choosing another party as it's edited.** It takes its description and the answers about its flocks along. The party's hours and route don't stop it, and only it moves, even if its spelling or kind changes for others too. The move and any corrections are one change, so its flock is judged once, by the new party and the new name together. "Different birds" stays even if both sightings are now one party's.
- **A move alone changes nothing that was noted,** no other sighting's party, no unconfirmed mark, no party's hours and not the number of species. It can change the number of birds in a shared flock, since one party's sightings there add up.
- **The dialog says first if a save would change a shared flock,** by taking a sighting out of one or changing how many birds one counts as. It gives the whole count's birds now and after, and saving takes no extra click. Undo brings a parted flock back, and moving the sighting back doesn't. If the tab has missed another's change, and so what the dialog said no longer holds, the first save only brings that up to date.
- **After a move, the list stays on the party that it showed,** and a message says where the sighting went. There it's listed by when it was first entered. If another tab has removed the chosen party, nothing is saved, and the dialog asks for another.
- **A mixed flock has one card.** It sets an unidentified sighting against all of a neighbor's sightings that fall under its name, or have that name, at one noted time and place. It leaves out any that's in its flock, or whose flock was decided to be different from its flock, and at least two must remain. Their sum has to pass a pair's tests of time, distance and size, with no exception for a rarity. "One flock" joins them all, and "Different birds" keeps the unidentified sighting apart from each.
- **The later answer stands.** A mixed flock's card is shown even if "One flock" would overturn an earlier answer. Say that B's Herring Gulls are one flock with C's gulls, and B's Ring-billed were decided to be different from those. A's gulls are still set against both of B's sightings. "One flock" then joins all four and drops the earlier answer, as a join by hand does.
- **A card is only shown if joining would lower the number of birds,** and its buttons count the whole flocks. No two cards are about the same flocks, and a mixed flock's card takes the place of the cards for its pairs.
- **A number is surprising for one sighting,** and not for the day. Several ordinary flocks ask for nothing, whatever they add up to.
- **Any words are enough details,** about what was seen for a rare bird, or about how they were counted for a high number. A number counts as a word, and a dash or a question mark doesn't. The page doesn't judge them otherwise, and they stay if the sighting is corrected. A photo alone isn't enough, and each party's sighting of a shared rarity needs its own words.
- **An unconfirmed rarity adds a species,** and the return also says how many there would be without it.
- **One name is one bird.** A name on the checklist or already in the count is that bird, and "gull species" is an unidentified gull. Case, punctuation and plurals don't make a name different. A plural comes at the end of a name or just before its brackets, as in "Dark-eyed Juncos (Oregon)". Other spellings can be missed, such as "Fox Sparrows, Red" beside "Fox Sparrow, Red".
- **A sighting whose name is left alone keeps it.** A file's write-in called "Mall" stays that bird as it's edited, though MALL is the Mallard's code wherever a name is entered afresh.
- **A name that doubts itself is refused,** as "alcid sp." and "Smew?" are. Any other new name can be written in. It's then rare, and unconfirmed until it's described.
- **The leader says what a new write-in is.** The menu starts with nothing chosen, whatever the name, and the sighting isn't added or saved until she chooses. Retyping the name takes her choice back. A name that's already in the count needs no choice, even if only the sighting that's being corrected has it.
- **A write-in's kind is corrected for all its sightings at once.** While its name is left as it is, editing any of them shows the menu, set to what the bird is now. Saving another choice changes every sighting of that name, in all parties, and the dialog first says how many. One Undo takes it back.
- **So is its spelling.** Retyping its own name in another case, punctuation or plural needs no tick or new kind. Every sighting of it takes that spelling, and the dialog first says how many.
- **The leader says whether a new name is a new spelling or another bird.** If she gives a write-in a name that no bird has yet, and other sightings have the old name or are its subspecies, the dialog says how many, and offers **Correct the spelling everywhere**. That starts unticked, and retyping takes it back. She chooses the kind as for any new name. Ticked, the save reaches all those sightings, as a change of kind does. Unticked, it corrects that one sighting alone, as does a name that another bird has.
- **A written-in species takes its subspecies with it,** so they stay one species. It can't be made a subspecies of itself, or of the old spelling that's being corrected everywhere. If it stops being a species while a new subspecies of it is half entered, that one needs a new choice. Such an entry follows a new name that's given everywhere in the same tab. After an Undo of that, or another tab's new name, its menu still shows the name that she last saw.
- **A name that only looks vague is questioned,** as "large gull", "female Mallard" and "Black Scoter" are. The form says that it may not name one species, and adds nothing until the leader ticks **It's the bird's full name**. Her answer is for that name alone, and retyping takes it back. A name that's already in the count isn't questioned again. The same goes for correcting a sighting.
- **The leader has the last word.** The page goes by lists of words, so it may question a real name, or miss a vague one or a synonym.
- **In pasted notes, a code takes no plural, and a number that begins with 0 is never a count.** So "200 snows" and "mallard 0840" are handed back. A code reads in any case, and so does the plural of a name. The page can't know that "mallard 1030" meant a time, or that "2 salt marsh sparrow" named a species. It reads those as 1,030 Mallards, and as 2 unidentified sparrows at the Salt Marsh, and shows each reading before it's added.
- **A pasted time with no AM or PM is in the afternoon if only that falls in the party's hours,** even "05:50". Otherwise it's as written.
- **A pasted line can be misread or handed back.** "great horned owl at 6" is 6 owls, "home at 12" is 12 Hooded Mergansers, and "212 birds" is 212 unidentified birds. A line with a no-break space can be handed back.
- **In the Bird field, Enter takes the list's first choice,** so "eider" is a King Eider. That choice is her new spelling, if she's retyping a write-in's own name. The form takes "snows" for the Snowy Owl's code.
- **Undo can't take back "Replace" once another tab has changed the count,** though the question doesn't say so.
- **The groups are wide.** A junco is a kind of sparrow, and a robin is a kind of thrush.
- **A saved count that has two birds of one name is mended as it's read,** without a notice, since refusing it would lose the day's work. A write-in with a checklist name becomes that bird, and one with an earlier write-in's name becomes the earlier one. One that doubts itself becomes what it was said to be a kind of, so "Smew?" is an unidentified duck. Its flocks then follow the rule for staying in one, so it may keep a flock that an earlier version of the page parted.

## The rules, and how they're checked

These are proved for every input, apart from what's said to be only tested. The proofs cover the rules, and not the screen. So it's only tested that each field, menu, tick and button gives a rule what the leader entered, and that the page shows the rule's answer.

**Species**

- An unidentified gull adds a species exactly when no kind of gull was reported, and likewise for each group. Groups nest, so an unidentified scaup is a kind of duck.
- A species counts once if it or any of its subspecies was reported. No two names that are counted could be the same species.
- No write-in has a name that doubts itself, a checklist name or a different write-in's name. That holds whatever the leader answers, and for a count from a file.
- The number of species without the unconfirmed rarities follows the same rules. It leaves out just the rare sightings that lack a description.

**Entering a name**

- A name that the form finds on the checklist or in the count is that bird, and isn't questioned. Nor is the name that a sighting already has.
- The one exception is a write-in that's being corrected. Under its own name, it takes the spelling that she typed, and stays the kind that it was unless she chooses another. Which spellings are its own name is only tested.
- A save that leaves a sighting's name and kind alone leaves its bird alone, and every other sighting's.
- A name that doubts itself never makes a new bird.
- A new name that looks vague is only accepted once she has said that exactly that name is the full one.
- Any other new name is accepted as it was typed, once she has said what kind of bird it is. It becomes only that kind. A subspecies goes to the species that now has the chosen name.
- She can choose any group or species that the form knows, or the species that a subspecies already belongs to. She can't make a bird a subspecies of itself.
- The form hands on the number, time, place and description that it was given, and a party's hours and stops.

**Flocks**

- Under any name, a flock never counts fewer birds than one party saw in it. No other way of accounting for the notes has fewer, in all or under any name. No sighting adds more birds than were written down.
- So if a flock has one sighting from each of its parties, and all their names agree, a name and all under it come to the highest count made under it. Flocks that were saved before there were mixed ones are all like that, so their totals haven't changed.
- Joining two sightings puts all of both their flocks in one, and leaves every other flock as it was. It never raises the number of birds. It changes nobody's notes, and so no species or unconfirmed mark.
- A join is refused exactly when a sighting is gone, they're already one flock, they're by one party, or their names don't agree.
- Every sighting in a shared flock agrees with another party's sighting in it. A saved count or a file is checked for this as it's read.
- After a correction, a move, a change of kind, a split or a removal, a sighting stays in its shared flock exactly when another party's there agrees with it. Otherwise it's alone, as is one that was split off.

**Edits**

These don't cover Undo or opening a count, which replace the whole count.

- A sighting is only lost by removing it or its party. Its bird and number only change when it or its write-in is corrected, and its party only by a move. Its flock only changes by a join, a split, a correction, a move or a removal.
- Adding, correcting, moving, describing, splitting off or removing a sighting changes no other's notes, unless it's a write-in's spelling or kind that's corrected.
- Correcting a write-in's spelling or kind everywhere makes every sighting of that name the new bird, and keeps its subspecies in one species with it. It changes no other bird, and the other sightings keep their party, number, time, place and description. It's only tested that each choice of another kind, each new spelling of its own name and each tick is taken for such a correction, and that the dialog says rightly how many will change.
- Correcting only a spelling, everywhere and with the same kind, changes nothing but that name: no party, number, time, place, description, flock or unconfirmed mark, and not the number of species. It's only tested that the number of birds stays too.
- A sighting that's moved becomes the chosen party's, and every other keeps its party, even if a spelling or a kind is corrected in the same save. No "Different birds" is lost.
- A move alone keeps every sighting's bird, number, time, place and description. It changes no unconfirmed mark, no party's hours and no species in the return. A save with only the party changed is such a move.
- A correction has a warning exactly when it would take a sighting out of a shared flock, or change how many birds one counts as. The warning's two numbers are the return's birds before and after that correction. It's only tested that the dialog shows it for the same correction that it saves.
- An edit to a sighting or a party, or a party's removal, is refused exactly when that has gone or changed since its dialog opened, or the party to move to has gone. Then nothing changes. A sighting's flock doesn't count as a change, and nor do a party's sightings, so removing a party also removes any that another tab has just given it. It's only tested that each dialog remembers what it saw, and that a new party isn't taken for a removed one.
- Mending the names in a saved count keeps every sighting, with its party, number and description, and every checklist bird. A count whose names keep the rules is left as it is. Writing the count out and reading it in are only tested.

**Suggestions**

- Two sightings get a card only if all of this holds. Whenever it does, some card asks about their two flocks.
  - They can be joined, and their flocks weren't decided to be different.
  - Their parties have stops within 1.5 km of each other.
  - They were within 30 minutes and 2.5 km, as far as that was noted.
  - Neither count is over twice the other.
  - Each has at least 5 birds, or 20 if a time is missing, unless either bird is rare.
  - Their two flocks would be fewer birds as one.
- A mixed flock gets a card only if it keeps the rule under "A mixed flock has one card", above. Whenever it does, there's a card for the same flocks, and its pairs have none.
- No two pairs' cards are about the same two flocks. For mixed flocks' cards, that's only tested.
- Neither answer changes any notes. Unless a sighting has changed since the card was drawn, "One flock" puts all the card's sightings in one flock, and "Different birds" keeps the first apart from each of the others. It's only tested that "One flock" joins no more than their flocks.

**Evidence**

- A sighting is unconfirmed exactly when it's above its season's usual number and the description that it needs has no words. It still has a line in the return, and its birds are counted like any others.
- Evidence is asked for just the sightings that are above the usual number, each once. The description that the return gives for one is the one that takes its mark off.

**The return**

- It has one line for each name that was reported, and no other. A line is marked exactly when it has an unconfirmed sighting, and it knows how many of its sightings are unconfirmed.
- A line's total is what its own sightings add. That's all the birds written down under its name, if none was in a shared flock.
- The lines add up to the total. Birds per hour is that total over the sum of the parties' hours, to the nearest hundredth.
- A party's hours are finish less start less breaks, within one day, however many people walked. Every sighting belongs to a party, and every party has some hours.
- The rows that go to the table and the CSV file have their lines' names, figures and marks. The species numbers run from 1 to the number of species, and two rows share one exactly when they're one species. An unidentified bird's row says that it adds a species exactly when it does.

### Where the proofs stop

The claims are in site/src/rules, site/src/return_rows.stet and site/src/wording.stet. They don't say that nothing panics. They rest on some definitions that are only tested, so a slip in one of these would leave them all true:

- Which group and species a name belongs to, the season and its usual numbers, and the distance between two places. An unidentified bird is judged by its commonest kind, and a write-in is always rare.
- When two spellings are one name, which names doubt themselves, and which look vague. A spelling that's missed can add a second line or species for one bird, as "Ross' Goose" does beside "Ross's Goose". No check can tell that two different names mean one bird.
- What counts as words in a description, which is any letter or digit.
- How many birds a card's flocks would be as one. That's the figure on its "One flock" button, and it decides whether the card is shown.
- The checklist itself. A test tries every name on it, to see that no two are alike and that none can be a write-in's.

### Only tested

- That the bird which the form accepts is the one that's recorded. Tests try near spellings of every checklist name, and random text.
- Which bird a write-in is recorded as when its name is taken or uncertain, and that a mended count's flocks follow the rule for staying in one.
- The order of the lines, the words of a mark or a shared flock, and the CSV file's cells, with its table of flocks. One test makes random edits beside a plain model, and reads the file back.
- That the figures on a card's buttons are what each answer does to the return.
- That "One flock" on a mixed flock's card drops an earlier answer that it overturns.
- The closest suggestions in time come first. A sighting has 1 to 9,999,999 birds.
- Finding a bird by its name, reading pasted notes, keeping them with their party, saving, refusing a file that isn't a count, Undo, asking before typing is lost, keeping a dialog open beside another tab, and all that the page draws. Page tests read the figures back, and some work on a count of 600 sightings.

## The code

site/src/rules has the rules, with no vars or views. site/src/count.stet holds the open count, and site/src/views draws it. In the browser's copy of a count, a party also has a random stamp, by which its pasted lines know it. A file has no stamps.

Reading a saved count runs the rules for names, so a change to those, or to `correct_one` or `release_strays`, has to be confirmed with the `stet accept` command that `stet check` prints.

The page uses Stet's look, data tables, sortable, undo, combobox, dialogs, menus, tabs, toasts, tooltips, file button and icons. It leaves out:

- MultiSelect, since a route is picked on the map and has an order.
- zoomable, since the whole map fits a phone and a tap on it picks a stop.
- panes and tree_view, since nothing needs resizing and the checklist is searched, not browsed.
- shortcuts, since entry needs only Tab, Enter and Space.
