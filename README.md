# Circus School Daybook

A traveling teacher's log of short lessons. It tracks what each child has really covered, finds the children who can catch up together, and writes a term report for each home school.

It's a web page with no server, written in Stet, whose pages are experimental. The daybook is kept in the browser and nowhere else, so download a backup now and then.

    stet run --watch    # serves it at http://127.0.0.1:8080
    stet test           # checks the code and runs its tests, some of them in Chromium
    stet prove          # proves the claims
    stet release        # writes the site to site/dist

Those need Node 22.15 or later. A host has to serve the site at its top, and answer every address with index.html.

## Using it

A first visit opens on a made-up troupe. When you've looked around, press **Start my own daybook**, add the children, and put topics on their lists. After each lesson, press **Log a lesson**, and mark each child as Away, Came or Understood.

| Screen | What it's for |
|-|-|
| Plan | The lesson that would help the most children tomorrow, and then lessons for whoever it leaves out. Tap a child who will be rehearsing, and the bill changes. |
| Lessons | The log, to search and correct. |
| Gaps | Who can catch up together, and a chart of every child against every topic. |
| Topics | A map of what builds on what, for the troupe or for one child. |
| Children | Each child's hours against their target, and where they stand on their list. |
| Reports | A letter to each school, to print or download. |

The cog has the term's dates and the backups. The latest change can be undone from its notice.

## Questions that the brief leaves open

- **Does "what it builds on" go all the way down?** Here it means a topic's own bases. A child who has grasped Fractions is ready for Percentages, even if nobody has marked them for Counting.
- **What is an absence?** A child has missed a topic if they need it, it was taught after they joined, and they've come to no lesson on it. The page doesn't ask whether they were expected that day.
- **Can a topic be forgotten?** No. One "Understood" lasts until that lesson is corrected, and coming to a later lesson doesn't take it away.

## The rules, and what's proved

These are proved for every daybook, mostly in site/src/rules. A proof is about a call that finishes, and it isn't proved that every call does.

- **A child is suggested for a topic only after grasping what it builds on,** and never for one that they've grasped. That holds for the bill and for the ready children in a catch-up group. Nobody who is rehearsing is on the bill.
- **Attending earns minutes, but never marks a topic as understood.** A topic is grasped just when the teacher has marked it Understood, or entered it under "Already knew". A child's minutes are exactly those of the term's lessons that they came to.
- **A lesson in two subjects divides its minutes without doubling any.** Its subjects add up to its length, and a child's subjects add up to their total.
- **No suggestion has more children than the one at the top of the bill.** Every free child who is ready for a topic on their list is in that topic's suggestion.
- **A child whose list is unfinished always has a topic that they can start.** If the list skips a step, that step is needed too. That such a step reaches the bill, and that nothing unneeded does, is only tested, against a slow model.
- **Topics never build on one another in a circle,** and no lesson or list names a topic or a child that has gone. That a change is refused only when it would make a circle is tested.
- **A topic on a child's list is a gap if it's been taught since they joined and they haven't grasped it.** They're never said to have missed one that they came to. Sorting the gaps into groups is only tested.
- **Every child's school has a report, whose pupils are just the children with that school's name.** A report's minutes are the child's own, and it never calls a topic grasped that wasn't. Comparing the names, and the letter's wording, are only tested.

Everything on the screen is only tested: the forms, the figures and drawings, saving, Undo, backups and two tabs at once. So are the order of tied lessons and the rest of the bill giving each child one lesson. The page opens without a network after its first visit, which was tried by hand in Chromium and has no test.

## Other rules that you'd notice

- Of two lessons that help as many children, the one that closes more gaps comes first, and then the one that leads on to more topics.
- A lesson has one topic, at least one child, and a date that isn't in the future. A new name in its form makes a new topic. The eight subjects are fixed.
- There's one term at a time. Hours count between its dates, and a report shows how things stood on its last day. For an earlier term's report, set the dates back, though it will have today's lists, targets and remarks.
- A child's pace is an even line to their target, from the term's first day or the day that they joined.
- Names are compared without their capitals or extra spaces. No two children or topics can share one.
- A topic can't be deleted once it's been taught, or while another builds on it.
- If two tabs edit the same child, topic or lesson, the later save wins.

## The code

In site/src, rules/ has the types and plain functions, store.stet has the saved daybook, and screens/, forms/ and parts/ have the views. letter.stet words the reports. Tests and styles sit beside the file that they're for.

It uses Stet's look, data_table, dialog, toasts, tabs, tooltips, combobox, uploads, avatar and icons. These parts might have fitted, and were left:

- **tree_view,** since a topic can build on several others, so the topics aren't a tree.
- **zoomable,** since it starts by showing the whole picture, and the map's buttons would then be too small to read on a phone. The map scrolls instead.
- **undo,** since the page only offers one step back, from a toast.
- **shortcuts** and **menus,** since each action already has a button in plain sight.
