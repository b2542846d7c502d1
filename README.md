# Circus School Daybook

A traveling teacher's log of short lessons. It tracks what each child has really covered, finds the children who can catch up together, and writes a term report for each home school.

It's a web page with no server, written in Stet, whose pages are experimental. The daybook is kept in the browser and nowhere else, so download a backup now and then.

    stet run --watch    # serves it at http://127.0.0.1:8080
    stet test           # checks the code and runs its tests, some of them in Chromium
    stet prove          # proves the claims
    stet release        # writes the site to site/dist

Those need Node 22.15 or later. A host has to serve the site at its top, and answer every address with index.html.

## Using it

A first visit opens on a made-up troupe. When you've looked around, press **Start my own daybook**, add the children, and put topics on their lists. After each lesson, press **Log a lesson**, and mark each child as Away, Came or Understood. If one was there for only part of it, give their minutes too.

| Screen | What it's for |
|-|-|
| Plan | The lesson that would help the most children tomorrow, and then lessons for whoever it leaves out. Tap a child who will be rehearsing, and the bill changes. |
| Lessons | The log, to search and correct. |
| Gaps | Who can catch up together, and a chart of every child against every topic. |
| Topics | A map of what builds on what, for the troupe or for one child. |
| Children | Each child's hours against their target, and where they stand on their list. |
| Reports | A letter to each school for any term, to print or download. |

The cog has the terms and the backups. The latest change can be undone from its notice.

## A lesson in two subjects

- A new division starts as halves, and the slider moves it.
- Changing the length, either way, keeps the proportions that were last saved or last set with the slider. The second subject's part is rounded down, but is at least 1 minute, and the topic's subject gets the rest. So 10 minutes of 40 become 3 of 15. Once that's saved, the proportions are 3 in 15. A lesson of one minute can't be divided.
- If the topic is later moved into the second subject, that subject gets all the minutes, once. The division is kept meanwhile, through any correction that leaves the topic and the second subject alone, so it still can't be cut to one minute. Choosing a topic and a second subject that are the same divides nothing.
- With two tabs, the length and the proportions are saved as separate fields.

## A child who stays for part of a lesson

- The lesson's form has a box for the minutes of each child who is marked Came or Understood. Blank means the whole lesson. Anything else has to be a whole number from 1 to the lesson's length, or the form is refused with the child's name. So a lesson can't be shortened to less than a child's minutes.
- Saving the lesson's own length is the same as leaving the box blank, even if it's the lesson that was shortened to match. A blank follows a later correction of the length, and a number stays as it is. Changing between Came and Understood keeps the number, and Away drops it.
- The child earns just those minutes, and it still counts as one lesson that they came to. Lessons shows them after the child's name. The lesson's length and the total taught don't change, and nor does what anyone has grasped, has missed or is suggested for.
- **In a lesson with two subjects, the child's minutes are divided in the lesson's own proportions,** since the page can't know which part they were there for. The second subject's part is rounded down, and the topic's subject gets the rest. So 15 minutes of a lesson with 30 of Geography and 10 of Maths earn 12 and 3.
- With two tabs, a child's mark and their minutes are saved as separate fields. Giving minutes never brings back a child whom the other tab has marked Away. Changing their mark does, with the minutes that the form shows.
- An older daybook or backup opens with everyone there for the whole of each lesson. That older page drops the minutes if it saves, so reload any tab that still has it.

## Terms

- **Start the next term** is under the cog, and on the banner once a term has ended. It's refused until the current term's last day has come. Each child keeps their school, age and target, and their remark starts blank. Their list starts as those of its topics that they hadn't grasped by the old term's last day, and later corrections don't work it out again.
- Lessons, grasp and gaps carry on. A lesson earns minutes in the term that has its date. One between terms earns none, but its marks count.
- Any term's name and dates can be corrected under the cog, but terms never overlap or change order.
- Reports has a choice of term, and the other screens go by the newest. Before its first day, a term's letter says that it hasn't begun.
- An earlier term keeps its own children, and the school, age, target, list and remark that each had. **Write a remark**, in its letter, corrects those five for that term alone. Its letters follow corrections to lessons up to its last day, and to names, topics, "Already knew", Joined and Left.
- An edit saves to the term that its form was opened for, and so do the ticks in a topic's form. It's refused if that term has gone, or if it's an earlier one and the child has been removed. A new child only ever goes in the newest term.
- A topic on an earlier term's list can't be deleted. Remove erases a child from every term, so it asks first if they're in an earlier one.
- A daybook or a backup from before there were several terms opens with one. That older page doesn't know of earlier terms or Left, and drops them if it saves, so reload any tab that still has it.

## When the daybook is replaced

- A form belongs to the daybook that it was opened on. If another tab starts a new daybook, loads the sample or restores a different daybook's backup, the form's Save, Remove and Delete are refused. It says why, and keeps what was typed. That goes for a lesson's form too, though its roll then shows the other daybook's children.
- Restoring a backup of the same daybook doesn't stop a form, so long as its term is there. A daybook that's carried to another device is still the same one. Each sample that's loaded is a new one, and so is each browser's first.
- Two older daybooks can't be told apart, unless just one of them is a sample. A daybook is known by its terms' ids, and older pages gave every first term the same one. So a form that's open on one isn't stopped by restoring the other's backup, unless it saves to a later term. That limit stays with a daybook that an older page began, however much it's changed.

## A child who leaves

- **Left**, in a child's form, is their last day with the troupe. It may be in the future, but not before Joined or before a lesson that they came to.
- For any later day they aren't on Plan, can't be marked at a lesson, and miss nothing.
- Once that day has passed, they're out of Gaps, the map's counts and every suggestion. Children lists them apart, and their page and their own map still open, with what they missed before leaving.
- A term's letters have only its children who were with the troupe on some day of it, going by Joined and Left. A school with none gets no letter. If Left falls within the term, the letter gives it.
- Their list and target carry into each new term like anyone's, so clearing the date brings them back.

## The rules, and what's proved

The rules in bold are proved for every daybook, mostly in site/src/rules, and each says which part of it is only tested. They all take today's date from the page. A proof is about a call that finishes. Working out the bill, which is Plan's list of lessons, is proved never to loop forever, but it isn't proved that nothing panics.

### Minutes

- **Attending earns minutes, but never marks a topic as understood.** A topic is grasped just when the teacher has marked it Understood, or entered it under "Already knew". At each of the term's lessons that they came to, a child earns the minutes that were given for them, or else the whole lesson.
- **A child never earns more minutes than a lesson lasted, and earns none at one that they were away from.** Their chart, their pace and the minutes on a lesson's card are only tested.
- **Giving a child's minutes changes nobody else's hours,** and nothing about what anyone has grasped, has missed, needs or is ready for. That's proved of a correction that changes only children's minutes, and not of the form that makes it.
- **A lesson in two subjects divides its minutes without doubling any.** Its second subject gets its share, and its topic's subject gets the rest. A shorter stay is divided in the same proportions, and never earns more in a subject than was taught in it. A child's minutes in each subject add up to their total.

### Suggestions and gaps

- **A child is suggested for a topic only after grasping what it builds on,** and never for one that they've grasped. That holds on the bill, for the ready children in a catch-up group, and for a lesson that's logged from the map.
- **Nobody who is away is on the bill.** A child is away just if they're rehearsing that day, haven't joined yet or have left. That Plan asks about the right day is only tested.
- **A free child whose list is unfinished is always on the bill.** A child needs what they haven't grasped of their list and of the steps toward it, and nothing else.
- **No topic would help more children than the one at the top of the bill.** That lesson names every free child who needs it and is ready, and nobody else. Each later lesson is the best for the children who remain, and nobody is in two. The order of tied lessons is only tested.
- **A child is "unsure" of a topic just if they came to it and haven't grasped it.** They've "missed" it just if they haven't grasped it, never came, and it was taught on a day when they were with the troupe and ready for it. The chart's marks follow from that, but say "Not needed" if the child doesn't need the topic. The date beside "grasped it" is the first day that they understood it, and the date beside "missed it" is that of a lesson that they were ready for. The date beside "unsure" is only tested.
- **Every gap is in one catch-up group,** which has just the children with that gap, each as ready or as waiting. A gap is a needed topic that the child missed or is unsure of, unless their last day has passed. The first group has the most who are ready, and the order of the rest is only tested.
- **After a child's last day, they're never on the bill, never marked at a lesson, and miss nothing.** That the chart, the map and Plan's row of children leave them out is only tested.

### Terms and letters

- **Terms never overlap or change order, and no minute counts in two.** The next term has to begin after the current one, and can be started once the current one's last day has come. Each child then keeps their details, with a blank remark, and their list loses just the topics that they had grasped by that day. That gaps carry on is only tested.
- **These change none of the facts in an earlier term's letters:** starting a term, logging, correcting or deleting a later lesson, adding a child, correcting another term, and changing a school, age, target, list or remark in another term. Other edits do reach those letters, as Terms says above. That the letters keep their very words and their order of children is only tested, and so is a later lesson that makes a new topic.
- **Each child who is in a term, and was with the troupe on some day of it, is in just one school's letter.** Nobody else is in any, so a child has no letter for a term before the one that they were added in. That Reports shows the chosen term is only tested.
- **A letter shows how things stood on the term's last day.** Each topic on the child's list is in exactly one of its four parts, and "beyond your list" has just the others that they first grasped in the term. Its count of lessons, its minutes and its subjects are the child's own. Putting those into words is only tested, and so is leaving out any lesson that's dated after today.

### Edits and backups

- **A lesson is saved with the date, minutes, division, town, note, marks and children's minutes that are in its form,** less those of any child who has since been removed. Its date is never in the future, and a child's minutes are from 1 to its length. A complete form for an existing topic is accepted, unless it marks a child who had left. Reading the minutes that are typed for a child, finding which topic is meant, and accepting a new topic are only tested.
- **Whether it's too early for a lesson, or for the next term, is judged by the date that the device gives as Save is pressed.** Working that date out from its clock, the date that a new form starts on and the date on the screens are only tested.
- **A correction opens with the lesson's saved marks, minutes and division,** and changing a child's mark drops their minutes only if it's to Away. Merging a correction with another tab's is proved to make up no mark, and to keep the division as below, and is otherwise only tested.
- **A correction that leaves the topic and the second subject alone keeps the lesson's division. Unless its slider is moved, it keeps the proportions that were last saved,** apart from rounding, at any length, and whichever tab saved them. That doesn't cover a lesson that another tab has deleted. That the slider sets the proportions that it shows, and that a new division starts as halves, are only tested.
- **No edit removes a term or changes its id, and every change that a form makes goes through one check that the daybook is its own.** That the check refuses the right ones, and that a new daybook's term gets a new id, are only tested.
- **Editing or removing a child leaves the others' minutes and grasp as they were.** So does deleting a lesson, for those who weren't at it, though it can change what they've missed. Deleting a topic takes it off the newest term's lists and off "Already knew", and changes nobody's minutes and no other topic.
- **Topics never build on one another in a circle,** and no lesson, list or term names a topic or a child that has gone. A topic is never deleted while it's on an earlier term's list. That saving a topic is refused only for a circle, a missing base or a taken name is only tested.
- **No edit gives two children or two topics one name, or puts a topic twice on a list.** Restoring a backup can bring in a shared name. Which spellings count as the same name, for a school too, is only tested.
- **The backup of any daybook can be read back, with every term, child, topic, lesson, mark and child's minutes.** A topic that it repeats on a list, under "Already knew" or under "Builds on" is kept once. That the buttons download and restore that text is only tested.
- **If two children or two topics share a name, or a lesson is dated after today, the check on backups finds it,** and it raises no false alarm. Showing its warning is only tested.

### Checked or tested, but not proved

Whenever a backup or the saved daybook is read, it's checked at run time, and refused if it has a circle, a child or topic that isn't there, a share that takes a whole lesson, minutes for a child who was away or that aren't less than the lesson's, terms that overlap, or a Left that's before Joined or before a lesson that the child came to.

Everything on the screen is only tested: which children each button passes to the lesson form, the child, topic and term forms and which term they save to, the figures and drawings, a child's pace, marking who rehearses, saving, Undo, restoring and two tabs at once. So is opening the page without a network after its first visit. That test checks the page's `offline` setting, since a test's browser has no service worker. The released site's own worker was tried by hand in Chromium, with the server stopped.

## Other rules that you'd notice

- Today is the device's date. A new form starts on it, and one that's already open keeps its own. The screens move to a new day at midnight, or as soon as the page is shown again. If the device slept without hiding the page, they move at the first click, or within a minute.
- "Builds on" means a topic's own bases. A child who has grasped Fractions is ready for Percentages, even if nobody has marked them for Counting.
- One "Understood" lasts until that lesson is corrected. Coming to a later lesson doesn't take it away.
- Absence is inferred. A child was ready for a lesson if each topic that it builds on is under "Already knew", or was understood at a lesson on an earlier day. So grasping a base later never makes an old lesson missed: that topic is "Not yet taught", and is still needed. The limit is that lessons have no time of day, so a base that's understood in the morning doesn't count for that afternoon, and the page can't know who was expected. It also goes by what a topic builds on now, so changing that can change what was missed.
- Of two lessons that help as many children, the one that closes more gaps comes first, and then the one that leads on to more topics.
- A lesson is logged with one topic, at least one child, and a date that isn't in the future. It stays in the log even if its children are all removed later, since others may have missed it, and can then only be corrected by marking someone. A new name in its form makes a new topic. The eight subjects are fixed.
- A missed topic that the child doesn't need shows as "Not needed". It shows as missed once it's on their list, or is a step toward it.
- A child's pace is an even line to their target, from the term's first day or the day that they joined, to its last day or the day that they leave. A child who left before the term has none.
- Names are compared without their capitals or extra spaces. The forms refuse one that another child or topic has, and a list has each topic once.
- A backup with a shared name, or a lesson after today, is restored as it is, once the question before replacing has said so. A warning stays beside Download until that's corrected. Meanwhile a letter leaves out the lesson until its day, though the other screens count it.
- A topic can't be deleted once it's been taught, or while another builds on it.
- A lesson's form starts with its suggested children as Came, except for any who are away today.
- In a field for picking topics, a whole name counts as picked. Enter after a whole name picks just that topic, or adds nothing if it's picked already or would build on itself. The arrow keys or a tap pick another. Any other words that are left there stop the form. While two topics share a name, typing it means the older one, so pick the other from the list.
- A form saves only what was changed in it. If two tabs change the same field, the later save wins, and saving something that the other tab has deleted adds it again, except as under Terms and When the daybook is replaced. Undo is refused once another tab has saved.
- Forms aren't kept as drafts. The browser asks before unsaved work is closed or reloaded, but a phone may discard a tab without asking.
- A saved daybook that can't be read is set aside at the next change, and can be downloaded under Backups.

## The code

In site/src, rules/ has the types and plain functions, with the longer lemmas in rules/proofs/. The daybook holds the newest term's details in its children, and rules/terms.stet has the earlier terms. store.stet has the saved daybook, calendar.stet has the device's date, rehearsals.stet has who is away, and screens/, forms/ and parts/ have the views. letter.stet words the reports. Tests and styles sit beside the file that they're for, and the tests of absences, stays, leaving, terms, older data, restoring, saving and sleeping, which cross several screens, are at the top.

It uses Stet's look, data_table, dialog, toasts, tabs, tooltips, combobox, uploads, avatar and icons. These parts might have fitted, and were left:

- **tree_view,** since a topic can build on several others, so the topics aren't a tree.
- **zoomable,** since it starts by showing the whole picture, and the map's buttons would then be too small to read on a phone. The map scrolls instead.
- **undo,** since the page only offers one step back, from a toast.
- **shortcuts** and **menus,** since each action already has a button in plain sight.
