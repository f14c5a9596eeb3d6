# Bird Count Field Return

This page is a form for the area leader of a volunteer bird count. At the end of the day she has the notes of several walking parties, and the page turns them into one return, with the number of species, the number of birds and the birds per hour of effort. It asks for evidence on unusual sightings, settles flocks that two parties saw, and counts species correctly when some birds were only "a gull". The area, Tern Hollow, and its seasonal expectations are made up.

## Running it

The page runs in the browser, with no server. It's written in Stet, whose pages are experimental, and it has only been tried in Chromium. You need Stet and Node 22.15 or later, and the tests need Chromium too.

    stet run --watch    # serves the page, and prints its address
    stet test           # runs the tests
    stet prove          # proves the claims
    stet release        # writes the site to site/dist

## Words used here

- A **sighting** is one line of a party's notes. It has a bird and a number, and may have a time, a place and a description.
- The **checklist** is the page's list of species and subspecies. It also has **groups**, such as gull and duck, for birds that nobody identified.
- A **write-in** is a bird that the checklist lacks, so the leader enters its name herself.
- A write-in's **kind** is what she says that it is. It's either a species in some group or a subspecies of some species.
- Two names **agree** if they could be the same bird, as "gull" and "Herring Gull" could.
- A **shared flock** is a set of sightings that she has joined, because they were of the same birds.
- A **card** is the page's suggestion that some sightings were one flock. She answers it with "One flock" or "Different birds".

## Making a return

The first visit opens an example count. Choose **start your own** for a blank one, and go through the five steps.

1. **Parties.** Set the date, and add each party with its hours. Pick its stops on the map.
2. **Sightings.** Type a name, a four-letter code or just "duck", or paste a party's notes. A description section opens for a rare bird or a surprising number. Edit a sighting to correct it, or to move it to another party.
3. **Flocks.** Answer each card, or join two sightings yourself.
4. **Evidence.** Fill in the descriptions that are still missing.
5. **Return.** Print it, or download it as CSV. The file ends with a row for each sighting in a shared flock.

### An example

Open the page for the first time, or choose **New** and then **Example count**. That count has 20 species, 1,506 birds and 3 flocks to settle.

1. Go to **Flocks**. Click **One flock: count 210**, then **One flock: count 60**, and then **One flock: count 31**.
2. Go to **Return**. It has 20 species, 1,254 birds, 16 h 30 min of effort and 76.00 birds per hour. It says "The totals include 2 unconfirmed sightings."
3. Go to **Evidence**. Type "Black hood" for the Dark-eyed Junco (Oregon), and "In tens" for the 420 American Robins.
4. Go back to **Return**. The figures are the same, and nothing is unconfirmed.

## The rules

### Species and effort

- A species counts once if it or any of its subspecies was reported. An unidentified gull adds a species exactly when no kind of gull was reported, and so it is for each group.
- Groups nest, so an unidentified scaup is a kind of duck. They're also wide: a junco is a kind of sparrow, and a robin is a kind of thrush.
- A sighting has 1 to 9,999,999 birds.
- A party's hours are its finish less its start and its breaks, within one day, however many people walked. Birds per hour is the total over the sum of the parties' hours, to the nearest hundredth.

### Evidence

- A sighting needs a description if it's above its season's usual number. That's judged for one sighting and not for the day, so several ordinary flocks ask for nothing, whatever they add up to. An unidentified bird is judged by its commonest kind, and a write-in is always rare.
- Any words are enough, about what was seen for a rare bird, or about how they were counted for a high number. A number counts as a word, and a dash or a question mark doesn't. The page doesn't judge the words otherwise, and they stay if the sighting is corrected. A photo alone isn't enough, and each party's sighting of a shared rarity needs its own words.
- Without them the sighting is marked unconfirmed, and still counts. An unconfirmed rarity adds a species, and the return also says how many there would be without it.

### Names

- **One name is one bird.** A name on the checklist or already in the count is that bird, and "gull species" is an unidentified gull. Case, punctuation and plurals don't make a name different. A plural comes at the end of a name or just before its brackets, as in "Dark-eyed Juncos (Oregon)". Other spellings can be missed, such as "Fox Sparrows, Red" beside "Fox Sparrow, Red".
- **In the Bird field, Enter takes the list's first choice,** so "eider" is a King Eider. If she's retyping a write-in's own name, that choice is her new spelling. The form takes "snows" for the Snowy Owl's code.
- **A name that doubts itself is refused,** as "alcid sp." and "Smew?" are. Any other new name can be written in.
- **A name that only looks vague is questioned,** as "large gull", "female Mallard" and "Black Scoter" are. The form says that it may not name one species, and adds or saves nothing until she ticks **It's the bird's full name**. Her answer is for that name alone, and a name that's already in the count isn't questioned again. The page goes by lists of words, so it may question a real name, or miss a vague one or a synonym. The leader has the last word.
- **She chooses a new write-in's kind.** The menu starts with nothing chosen, whatever the name, and the sighting isn't added or saved until she chooses. A name that's already in the count needs no choice, even if only the sighting that's being corrected has it.
- **Retyping a name takes back** her choice of kind and any tick that she gave for it.

### Shared flocks

- **Two sightings can be joined if they're by different parties and their names agree,** whatever else their flocks hold. So a flock may have several species, and several sightings by one party. A party's own sightings are always different birds.
- **A shared flock counts as the fewest birds that account for every party's notes.** From the most exact names outward, a name and all under it get the most that one party saw under it, or what the names under it already have if that's more. Its own line gets the difference. So 60 unidentified gulls shared with 48 Herring Gulls come to 48 Herring and 12 unidentified. With 15 Ring-billed as well, they come to 48, 15 and 0. If each party has one sighting there and all the names agree, the flock comes to the highest count.
- **A sighting stays in a shared flock exactly while another party has a sighting there whose name agrees with it.** Otherwise it's on its own, as is one that she splits off. That's applied after a correction, a move, a change of kind, a split or a removal, in the same Undo. Those that stay are one flock, even if nothing links its species any more.

### Cards

- **A pair of sightings gets a card if all of this holds.**
  - They can be joined, and their flocks weren't decided to be different.
  - Their parties are neighbors, which means that they have stops within 1.5 km of each other.
  - They were within 30 minutes and 2.5 km, as far as that was noted.
  - Neither number is over twice the other.
  - Each has at least 5 birds, or 20 if a time is missing, unless either bird is rare.
- **A mixed flock has one card.** It sets an unidentified sighting against all of a neighbor's sightings that have its name or fall under it, at one noted time and place. It leaves out any that's in its flock, or whose flock was decided to be different from its flock, and at least two must remain. Their sum has to pass a pair's tests of time, distance and size, with no exception for a rarity. "One flock" joins them all, and "Different birds" keeps the unidentified sighting apart from each.
- **A card is only shown if joining would lower the number of birds,** and its buttons count the whole flocks. No two cards are about the same flocks, and a mixed flock's card takes the place of the cards for its pairs.
- **The closest in time come first.** In a tie, a mixed flock comes before a pair, and a card that lacks a time comes last.
- **The later answer stands.** A mixed flock's card is shown even if "One flock" would overturn an earlier answer. Say that party B's Herring Gulls are one flock with C's gulls, and B's Ring-billed were decided to be different from those. A's gulls are still set against both of B's sightings. "One flock" then joins all four and drops the earlier answer, as a join by hand does.

### Editing a sighting

- **A sighting whose name is left alone keeps it.** A file's write-in called "Mall" stays that bird as it's edited, though MALL is the Mallard's code wherever a name is entered afresh.
- **Choosing another party moves the sighting, and no other,** even if its spelling or kind changes for others too. The party's hours and route don't stop it.
  - It takes its description and the answers about its flocks along. "Different birds" stays even if both sightings are now one party's.
  - A move alone changes nothing that was noted, no unconfirmed mark, no party's hours and not the number of species. It can change the number of birds in a shared flock, since one party's sightings there add up.
  - A move and any corrections are one change, so the flock is judged once, by the new party and the new name together.
  - The list stays on the party that it showed, and a message says where the sighting went. There it's listed by when it was first entered.
- **The dialog says first if a save would change a shared flock,** by taking a sighting out of one or changing how many birds one counts as. It gives the whole count's birds now and after, and saving takes no extra click. Undo brings a parted flock back, and moving the sighting back doesn't.

### Correcting a write-in

Some corrections go **everywhere**, which means to every sighting of the write-in, in all parties. The dialog first says how many sightings will change, and one Undo takes it all back. What happens depends on the name that she leaves in the Bird field.

- **With its own name, the correction goes everywhere.** The menu of kinds shows what the bird is now, and she may choose another. She may also retype the name in another case, punctuation or plural, which needs no tick or new kind.
- **With a name that no bird has yet, she decides.** She chooses the kind as for any new name. If other sightings have the old name or are its subspecies, the dialog says how many, and offers **Correct the spelling everywhere**, which starts unticked. Unless she ticks it, only that sighting changes.
- **With another bird's name, only that sighting changes.**

A written-in species that's corrected everywhere takes its subspecies with it, so they stay one species. It can't be made a subspecies of itself, or of the old spelling that's being corrected everywhere.

A new subspecies of it may be half entered in the form meanwhile. That entry follows a new name that's given everywhere in the same tab, and needs a new choice if its species stops being a species. After an Undo of the new name, or a new name from another tab, its menu still shows the name that she last saw.

### Pasted notes

- Each line's reading is shown before it's added, and a line that can't be read is handed back. That can happen to a line with a no-break space.
- A code reads in any case, and so does the plural of a name. But a code takes no plural, and a number that begins with 0 is never a count, so "200 snows" and "mallard 0840" are handed back.
- A time with no AM or PM is in the afternoon if only that falls in the party's hours, even "05:50". Otherwise it's as written.
- The page can misread a line. "mallard 1030" is 1,030 Mallards, and "2 salt marsh sparrow" is 2 unidentified sparrows at the Salt Marsh. "great horned owl at 6" is 6 owls, "home at 12" is 12 Hooded Mergansers, and "212 birds" is 212 unidentified birds.
- Lines that haven't been added wait in their party's box. They stay with it if it's renamed, come back with it on Undo, and never turn up for another party. Opening a count keeps them only for a party that's exactly alike, on the same date.

### Saving and Undo

- Each change is saved in the browser. Typing that hasn't been added or saved lasts only as long as the page, so the browser asks before leaving it. Closing an edit's dialog, even by Escape, drops its typing without a question.
- The last 100 changes can be undone, until the page is reloaded or another tab changes the count. So Undo can't take back "Replace" after another tab's change, though the question before replacing a count doesn't say so.
- One Undo takes back what was typed since the focus last came into that box, whether it's a description, the area leader or the date. Ticking the photo box is an Undo of its own.
- A count can be saved to a file and opened elsewhere. A file that lacks the list of parties or the list of sightings is refused, like any other that can't be read.
- A saved count that has two birds of one name is mended as it's read, without a notice, since refusing it would lose the day's work. A write-in with a checklist name becomes that bird, and one with an earlier write-in's name becomes the earlier one. One that doubts itself becomes what it was said to be a kind of, so "Smew?" is an unidentified duck. The flocks then follow the rule for staying in one.

### Several tabs

- An edit isn't saved if another tab has changed the same party or sighting since its dialog opened, and the dialog says so. A party that has changed isn't removed either. A sighting's flock doesn't count as a change, and nor do a party's sightings, so removing a party also removes any that another tab has just given it. If another tab has removed the party that a sighting was to move to, nothing is saved, and the dialog asks for another.
- If a tab has missed another's change, and so what the dialog said no longer holds, the first save only brings that up to date.
- Whatever another tab does, an edit's dialog stays open with its typing until it's closed, and so does a description section that has been typed in. The dialog for pasted notes closes if another tab removes its party.

## What's proved and what's only tested

The proofs hold for every input, but they cover the rules and not the screen. So it's only tested that each field, menu, tick and button gives a rule what the leader entered, and that the page shows the rule's answer. Everything in this list is proved, unless it says otherwise.

- **Species** are counted as "Species and effort" says, and no two names that are counted could be the same species. The number without the unconfirmed rarities leaves out just the rare sightings that lack a description.
- **Evidence** is asked for just the sightings that are above the usual number, each once. One is unconfirmed exactly when the description that it needs has no words, and its birds count like any others. The return gives the description that takes the mark off.
- **No write-in** has a name that doubts itself, a checklist name or a different write-in's name, whatever the leader answers or a file holds.
- **A name that the form finds** is that bird, and isn't questioned. A write-in under its own name takes her spelling, and keeps its kind unless she chooses another. A save that leaves the name and kind alone changes no sighting's bird.
- **A new name** that doesn't doubt itself is accepted as it was typed, exactly when she has chosen its kind and, if it looks vague, said that it's the full name. It becomes only that kind, and a subspecies goes to the species that now has the chosen name. She can choose any group or species that the form knows, or a subspecies' own species, but no bird becomes a subspecies of itself.
- **The forms** hand on the number, time, place and description that they were given, and a party's hours and stops.
- **A shared flock** never counts fewer birds under any name than one party saw, and no other way of accounting for the notes has fewer. No sighting adds more than was written down. Every correction, move, split and removal keeps the rule for staying in a flock, and a saved count is checked against it.
- **A join** is refused exactly when a sighting is gone, or the two are already one flock, by one party or of names that don't agree. Otherwise it joins all of both flocks and no other, changes no notes, and never raises the number of birds.
- **A card** is shown only for a pair or a mixed flock that keeps its rule and would be fewer birds as one. Whenever that's so, some card asks about those flocks. No pair's card repeats another card, but for mixed flocks' cards that's only tested.
- **Neither answer to a card** changes any notes. Unless a sighting has changed since the card was drawn, "One flock" joins all its sightings, and "Different birds" keeps the first apart from each of the others. It's only tested that "One flock" joins no more than their flocks.
- **Nothing changes unasked,** apart from Undo and opening a count, which replace the whole count. A sighting is only lost by removing it or its party. Its bird, number and party only change by a correction or a move, and its flock only by those, a join, a split or a removal. Adding, editing, splitting off or removing one sighting changes no other's notes, unless a write-in is corrected everywhere.
- **Correcting a write-in everywhere** makes every sighting of it the new bird, and keeps its subspecies in one species with it. It changes no other bird, and none of the other sightings' parties or other notes. A spelling alone also changes no flock, no mark and not the number of species. It's only tested that the number of birds stays too, which corrections go everywhere, and that the dialog says rightly how many sightings will change.
- **A move** gives that sighting to the chosen party, changes no other's party, and loses no "Different birds". A move alone keeps every note, every mark, every party's hours and the species in the return.
- **The flock warning** comes exactly when its rule says, and its two numbers are the return's birds before and after. The dialog tries the correction that it would save, but with the old description, and it's only tested that this makes no difference.
- **An edit, or a party's removal,** is refused exactly when the sighting or party has gone or changed since its dialog opened, or the party to move to has gone. Then nothing changes. It's only tested that each dialog remembers what it saw, and that a new party isn't taken for a removed one.
- **Mending a saved count** keeps every sighting, with its party, number and description, and every checklist bird. A count whose names keep the rules is left as it is.
- **The return** has one line for each name that was reported, and no other. A line totals what its own sightings add, which is all that was written down if none was shared, and says how many of them are unconfirmed. The lines add up to the total, and the hours and the birds per hour follow their rule. Every sighting has a party, and every party has some hours.
- **The rows** for the table and the CSV file have their lines' names, figures and marks. The species numbers run from 1 to the number of species, and two rows share one exactly when they're one species. An unidentified bird's row says that it adds a species exactly when it does.

### Where the proofs stop

The claims don't say that nothing panics. They also rest on some definitions that are only tested, so a slip in one of these would leave every claim true.

- They take on trust which group and species a name belongs to, the season and its usual numbers, and the distance between two places.
- They don't say when two spellings are one name, which names doubt themselves, or which look vague. A spelling that's missed can add a second line or species for one bird, as "Ross' Goose" does beside "Ross's Goose". No check can tell that two different names mean one bird.
- They don't say what counts as words in a description, which is any letter or digit.
- They don't say how many birds a card's flocks would be as one. That's the figure on its "One flock" button, and it decides whether the card is shown.
- They can't look inside the checklist. A test tries every name on it, to see that no two are alike and that none can be a write-in's.

### What's only tested

- Tests try near spellings of every checklist name, and random text, to see that the bird which the form accepts is the one that's recorded.
- They check which bird a write-in is recorded as when its name is taken or doubts itself, and that a mended count's flocks follow the rule for staying in one.
- They check the order of the return's lines, the words of a mark or a shared flock, and the CSV file's cells. One test makes random edits beside a plain model, and reads the file back.
- They check the order of the cards, that the figures on the buttons are what each answer does to the return, and that "One flock" drops an earlier answer that it overturns.
- They check the limits on a sighting's number, finding a bird by its name, and the rules for pasted notes, saving, Undo and several tabs, apart from what's proved above.
- All that the page draws is only tested. Page tests read the figures back, and some work on a count of 600 sightings. One follows the example above.

## The code

All of it is in site/src.

- rules/ has the rules and their claims, with no vars or views. A few more claims are in return_rows.stet and wording.stet. Begin with notebook.stet, which holds all that the leader has entered, and field_return.stet, which makes the return from it.
- count.stet holds the open count, and views/ draws it. In the browser's copy of a count, a party also has a random stamp, by which its pasted lines know it. A file has no stamps.
- The tests are in .tests files, beside what they test. The edit dialog's are the four views/edit_sighting*.tests.

A spec function or a test's model that looks like the code it checks, such as `has_company`, `falls_under` or `is_worth_asking`, is a separate copy on purpose. If they were merged, one slip would change both.

Reading a saved count runs the rules for names. So a change to those, or to `correct_one` or `release_strays`, has to be confirmed with the `stet accept` command that `stet check` prints.

The page uses Stet's look, data tables, sortable, undo, combobox, dialogs, menus, tabs, toasts, tooltips, file button and icons. It leaves out MultiSelect, since a route is picked on the map and has an order, and zoomable, since the whole map fits a phone and a tap on it picks a stop. It leaves out panes and tree_view, since nothing needs resizing and the checklist is searched, and shortcuts, since entry needs only Tab, Enter and Space.
