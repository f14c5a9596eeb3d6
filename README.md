# Bird Count Field Return

A form for the area leader of a volunteer bird count. It turns the notes of several walking parties into one return: it asks for evidence on unusual sightings, settles flocks that two parties saw, and counts species correctly when some birds were only "a gull". The area, Tern Hollow, and its seasonal expectations are made up.

It runs in the browser with no server. It's written in Stet, whose pages are experimental, and has only been tried in Chromium.

    stet run --watch    # serves the page, and prints its address
    stet test           # needs Node 22.15 or later, and Chromium
    stet prove
    stet release        # writes the site to site/dist

## Using it

The first visit opens an example. Choose **start your own** for a blank count.

1. **Parties.** Set the date, and add each party with its hours. Pick its stops on the map.
2. **Sightings.** Type a name, a four-letter code or just "duck", or paste a party's notes. A bird that the checklist lacks can be written in. A description section opens for a rare bird or a surprising number.
3. **Flocks.** Say whether each suggested pair was one flock, or join two sightings yourself.
4. **Evidence.** Fill in the descriptions that are still missing.
5. **Return.** Print it, or download it as CSV.

Each change is saved in the browser, and the last 100 can be undone until the page is reloaded or another tab changes the count. A count can also be saved to a file and opened elsewhere.

## Open questions about the brief

- **What does a shared flock count as, when the parties disagree?** Here, the highest count. The most exact name gets its birds first, so 48 Herring Gulls shared with 60 unidentified gulls come to 48 and 12.
- **Is a number surprising for one sighting, or for the day?** Here, for one sighting. Several ordinary flocks ask for nothing, whatever they add up to.
- **What are enough details?** Any words about what was seen for a rare bird, or about how they were counted for a high number. The page doesn't judge them, and they stay if the sighting is corrected. A photo alone isn't enough, and each party's sighting of a shared rarity needs its own words.
- **Does an unconfirmed rarity add a species?** It does, and the return also says how many there would be without it.

## The rules, and how they're checked

These are proved for every input, in site/src/rules:

- An unidentified gull adds a species exactly when no kind of gull was reported, and likewise for each group. Groups nest, so an unidentified scaup is a kind of duck.
- A species counts once if it or any of its subspecies was reported. No two names that are counted could be the same species.
- Joining two sightings puts them in one flock, and changes nobody's notes. A flock adds exactly the highest count made of it, and no sighting adds more birds than were written down.
- A sighting is unconfirmed exactly when it's above its season's usual number and the description that it needs is blank. It still has a line in the return, the line is marked, and its birds are counted like any others.
- The lines add up to the total. Birds per hour is that total over the sum of the parties' hours, to the nearest hundredth. Every sighting belongs to a party, and every party has some hours.
- Any two sightings in a flock pass the test for being joined, whatever is edited later. A saved count or a file is checked for this as it's read.

The proofs rest on some definitions that are only tested: which group and species a name belongs to, the season and its usual numbers, a party's minutes, and the test for being joined, which asks for different parties and names that agree. The proofs don't say that nothing panics.

These are only tested too:

- Which name a shared flock's birds go under, and so each line's own total.
- Effort is in party-hours: finish less start less breaks, within one day, however many people walked.
- Parties are neighbors if any of their stops are within 1.5 km. Two neighbors' sightings are suggested if their names agree, neither count is over twice the other, and they were within 30 minutes and 2.5 km, as far as that was noted. It takes 5 birds, or 20 if a time is missing, unless the bird is rare. Both count until the leader decides.
- A write-in is always rare, and an unidentified bird is judged by its commonest kind. A sighting has 1 to 9,999,999 birds.
- Finding a bird by its name, reading pasted notes, saving, Undo, the CSV file, and all that the page draws. Page tests read the figures back, and one works on a count of 600 sightings.

## The code

site/src/rules has the rules, with no vars or views. site/src/count.stet holds the open count, and site/src/views draws it.

The page uses Stet's look, data tables, sortable, undo, combobox, dialogs, menus, tabs, toasts, tooltips, file button and icons. It leaves out:

- MultiSelect, since a route is picked on the map and has an order.
- zoomable, since the whole map fits a phone and a tap on it picks a stop.
- panes and tree_view, since nothing needs resizing and the checklist is searched, not browsed.
- shortcuts, since entry needs only Tab and Enter.
