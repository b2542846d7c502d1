# Circus School Daybook

This is a traveling teacher's log of short lessons. It tracks what each child has really covered, finds the children who can catch up together, and writes a term report for each home school.

It's a web page with no server, written in Stet, whose pages are experimental. The daybook is kept in the browser and nowhere else, so download a backup now and then. After one visit, the page opens without a network.

## Starting it

You need Stet, and Node 22.15 or later.

    stet run --watch    # serves it at http://127.0.0.1:8080
    stet test           # runs the tests, some of them in Chromium
    stet prove          # proves the claims
    stet release        # writes the site to site/dist

A host has to serve the site at its top, and answer every address with index.html.

## A first lesson

A first visit opens on a made-up troupe that's five weeks into its term, so this works on any date.

1. **Plan** shows the bill, which is the list of lessons to teach next. Fractions is at the top, for Mateo, Lina and Otto.
2. Under **Reports**, choose Millbrook Primary. Its letter says "Mateo came to 9 lessons, for 6 h 35 min in all", and has Fractions under his "Missed, to be made up".
3. Back on Plan, press **Log this lesson**. The form has 30 minutes, with those three marked Came. Mark Mateo and Otto as **Understood**, and press **Save**.
4. Reading a map is now at the top of the bill, for Yara, Mateo and Otto.
5. Millbrook Primary's letter now says "Mateo came to 10 lessons, for 7 h 5 min in all", and has Fractions under his "Grasped". Lina only came, so Scuola San Marco's letter still has it under her "Attended, not yet grasped".

When you've looked around, press **Start my own daybook**, add the children, and put topics on their lists.

| Screen | What it's for |
|-|-|
| Plan | It has the bill for today or tomorrow. Tap a child who will be rehearsing, and the bill changes. |
| Lessons | It has the log, to search and correct. |
| Gaps | It shows who can catch up together, and charts every child against every topic. |
| Topics | It maps what builds on what, for the troupe or for one child. |
| Children | It shows each child's hours against their target, and where they stand on their list. |
| Reports | It has a letter to each school, to print or download. It offers any term, while the other screens go by the newest. |
| The cog | It has the terms and the backups. |

## The rules

What's in bold is proved.

### Lessons and minutes

- A lesson has one topic and at least one child, who is marked Came or Understood. **Its form never saves a date in the future.** A new name in its form makes a new topic, in one of eight fixed subjects.
- Its form starts with the suggested children as Came, except for any who are away today.
- **A child earns the minutes that were given for them, or else the whole lesson. They never earn more than it lasted, and earn nothing if they were away.** A shorter stay shows after their name on Lessons. It still counts as one lesson, and changes neither the lesson's length nor the total taught.
- **A child's minutes have to be a whole number from 1 to the lesson's length,** or the form is refused with their name. A blank means the whole lesson, and follows a later correction of the length. A number stays as it is, so the lesson can't be made shorter than that. The lesson's own length is saved as a blank, even if it was the lesson that was shortened to match. **Changing a child's mark drops their minutes only if it's to Away.**
- A lesson stays in the log even if its children are all removed, since others may have missed it. It can then only be corrected by marking someone.

### A lesson in two subjects

- **The second subject gets its share of the minutes, and the topic's subject gets the rest, so none is doubled.** A new share starts as half, and the slider moves it. A lesson of one minute can't be divided.
- Changing the length keeps the proportions that were last saved or set with the slider. The share is rounded down, but is at least 1 minute. So 10 minutes of 40 become 3 of 15, and once that's saved, the proportions are 3 in 15.
- **A shorter stay is divided in the lesson's own proportions, with the share rounded down, and never earns more in a subject than was taught in it.** So 15 minutes of a lesson with 30 of Geography and 10 of Maths earn 12 and 3. **A child's minutes in each subject add up to their total.**
- Choosing the topic's own subject as the second divides nothing. If the topic is later moved into the second subject, that subject gets all the minutes, once. **The share is still kept, through any correction that leaves the topic and the second subject alone,** so the lesson still can't be cut to one minute.

### Grasp and gaps

- **Attending never marks a topic as understood. A topic is grasped just when the teacher has marked it Understood at some lesson, or entered it under "Already knew".** So coming to a later lesson doesn't take it away.
- **A child needs what they haven't grasped of their list and of the steps toward it, and nothing else.**
- **A child is "unsure" of a topic just if they came to it and haven't grasped it. They've "missed" it just if they haven't grasped it, never came, and it was taught on a day when they were with the troupe and ready for it.** They were ready if each topic that it builds on is under "Already knew", or was understood on an earlier day. So grasping a base later never makes an old lesson missed, and that topic stays "Not yet taught".
- **The chart's marks follow from that, but say "Not needed" of an ungrasped topic that the child doesn't need. The date beside "grasped it" is the first day that they understood it, and the date beside "missed it" is that of a lesson that they were ready for.**
- **A gap is a needed topic that a child missed or is unsure of, unless their last day has passed. Every gap is in one catch-up group, which has just the children with that gap, each as ready or as waiting. The first group has the most who are ready.**

### The bill

- **A child is suggested for a topic only after grasping what it builds on, and never for one that they've grasped. That holds on the bill, for the ready children in a catch-up group, and for a lesson that's logged from the map.** Only the topic's own bases count, so a child who has grasped Fractions is ready for Percentages, even if nobody has marked them for Times tables.
- **A child is away just if they're rehearsing that day, haven't joined yet or have left. Nobody who is away is on the bill, and everyone else whose list is unfinished is.**
- **No topic would help more children than the one at the top of the bill, which names just the free children who need it and are ready. Each later lesson is the best for the children who remain, and nobody is in two.** In a tie, the lesson that closes more gaps comes first, and then the one that leads on to more topics.

### Children and topics

- **No edit gives two children or two topics one name, or puts a topic twice on a list.** Names, including schools', are compared without their capitals or extra spaces.
- **Topics never build on one another in a circle, and no lesson, list or term names a topic or a child that has gone. A topic can't be deleted once it's been taught, while another builds on it, or while it's on an earlier term's list. Deleting one takes it off the newest term's lists and off "Already knew".**
- In a field for picking topics, a whole name counts as picked, and any other words that are left there stop the form. Enter after a whole name picks just that topic, or nothing if it's picked already or would build on itself. The arrow keys or a tap pick another.
- A child's pace is an even line to their target, from the term's first day or the day that they joined, to its last day or the day that they leave. A child who left before the term has none.
- Left is a child's last day with the troupe. It may be in the future, but not before Joined or a lesson that they came to. **They can't be marked at a later lesson, and never miss one.** They aren't on Plan for any later day.
- Once that day has passed, they're out of Gaps, the map's counts and every suggestion. Children lists them apart, and their page and their own map still show what they missed before leaving. Their list and target carry into each new term, so clearing the date brings them back.
- Remove erases a child from every term, so it asks first if they're in an earlier one.

### Terms and letters

- **Terms never overlap or change order,** though any term's name and dates can be corrected. **A lesson earns minutes in the term that has its date, and never in two.** One between terms earns none, but its marks count.
- The next term is started under the cog, or from the banner once a term has ended. **That's refused until the current term's last day has come. Each child keeps their details, with a blank remark, and their list loses just the topics that they had grasped by that day.** Lessons, grasp and gaps carry on.
- An earlier term keeps its own children, and the school, age, target, list and remark that each had. "Write a remark", in its letter, corrects those five for that term alone. A new child only ever goes in the newest term.
- An earlier term's letters follow corrections to lessons up to its last day, and to names, topics, "Already knew", Joined and Left.
- **Each child who is in a term, and was with the troupe on some day of it, is in just one school's letter, and nobody else is in any.** A school with no such child gets no letter. If Left falls within the term, the letter gives it.
- **A letter shows how things stood on the term's last day. Each topic on the child's list is in exactly one of its four parts, and "beyond your list" has just the others that they first grasped in the term. Its count of lessons, its minutes and its subjects are the child's own.** Before its first day, a term's letter says that it hasn't begun.

### Today's date

- Today is the device's date. **Whether it's too early for a lesson, or for the next term, is judged by the date that the device gives as Save is pressed.** A new form starts on today, and one that's already open keeps its own date.
- The screens move to a new day at midnight, or as soon as the page is shown again. If the device slept without hiding the page, they move at the first click, or within a minute.

### Undo and two tabs

- The latest change can be undone from its notice, unless another tab has saved since.
- A form saves only what was changed in it. If two tabs change the same field, the later save wins. A lesson's length and its proportions are separate fields, and so are a child's mark and their minutes. Giving minutes never brings back a child whom the other tab has marked Away. Changing their mark does, with the minutes that the form shows.
- A form saves to the term that it was opened for, and so do the ticks in a topic's form. It's refused if that term has gone.
- Saving something that the other tab has deleted adds it again, except that a removed child can't be saved to an earlier term.
- A form belongs to the daybook that it was opened on. If another tab starts a new daybook, loads the sample or restores a different daybook's backup, the form's Save, Remove and Delete are refused. It says why, and keeps what was typed.
- A daybook is still the same one when it's restored from its own backup, or carried to another device. Each sample that's loaded is a new one, and so is each browser's first.

### Backups and older daybooks

- **The backup of any daybook can be read back, with every term, child, topic, lesson, mark and child's minutes. A topic that it repeats on a list, under "Already knew" or under "Builds on" is kept once.**
- A backup or a saved daybook is refused if it has a circle, a child or topic that isn't there, a share that takes a whole lesson, terms that overlap, a Left that the form would refuse, or minutes for a child who was away or that aren't less than the lesson's. A saved one that's refused is set aside at the next change, to be downloaded under Backups.
- **A backup's check finds any name that two children or two topics share, and any lesson that's dated after today, and raises no false alarm.** Such a backup is restored as it is, once the question before replacing has said so, and a warning stays beside Download until it's corrected. Meanwhile a letter leaves out the lesson until its day, though the other screens count it. Typing a shared name means the older topic, so pick the other from the list.
- A daybook or backup from before there were several terms opens with one. One from before children had their own minutes opens with everyone there for the whole of each lesson.

## What is proved

The rules in bold are proved for every daybook, of the functions that the screens call. So are these promises about edits:

- A lesson is saved with the date, minutes, share, town, note, marks and children's minutes that are in its form, less those of any child who has since been removed. A complete form for an existing topic is accepted, unless it marks a child who had left.
- A correction opens with the lesson's saved marks, minutes and share. Merging it with another tab's makes up no mark. Unless its slider is moved, it keeps the proportions that any tab last saved, apart from rounding.
- A correction that changes only a child's minutes changes nobody else's hours, and nothing that anyone has grasped, has missed, needs or is ready for.
- Editing or removing a child leaves the others' minutes and grasp as they were. So does deleting a lesson, for those who weren't at it, though it can change what they've missed. Deleting a topic changes nobody's minutes, and no other topic.
- These change none of the facts in an earlier term's letters: starting a term, adding a child, correcting another term, changing a school, age, target, list or remark in another term, and logging, correcting or deleting a later lesson.
- No edit removes a term or changes its id, and every change that a form makes goes through one check that the daybook is its own.

The proofs take today's date from the page, and are about calls that finish. Working out the bill is proved never to loop forever, but it isn't proved that nothing panics.

## What is only tested

Every rule that's neither in bold nor among those promises is only tested. The reasons for refusing a backup are also checked each time that one is read. These are only tested too, though a proved rule leans on them:

- Everything on the screen is only tested. That includes the figures, drawings and warnings, a letter's words, the date beside "unsure", marking who rehearses, and the order of the catch-up groups after the first.
- So is what the screens pass to the rules, such as the day that Plan asks about, the term that Reports shows, the children that each button suggests, and the text that a backup's buttons download and restore. Working out today's date from the device's clock is only tested.
- The child, topic and term forms are only tested, including which term they save to, and that a topic is refused only for a circle, a missing base or a taken name.
- In the lesson's form, these are only tested: reading a child's typed minutes, finding which topic is meant, accepting a new topic, setting the proportions with the slider, and leaving the rest alone when only a child's minutes are changed. So is the rest of merging, including the share of a lesson that another tab has deleted.
- It's only tested that an earlier term's letters keep their very words and their order of children, and that a later lesson which makes a new topic leaves them alone.
- It's only tested that the check on a form's daybook refuses the right ones, and that a new daybook's term gets a new id.

The test of opening without a network checks the page's `offline` setting, since a test's browser has no service worker. The released site's own worker was tried by hand in Chromium, with the server stopped.

## Known limits

These can mislead a school or hide a gap, and nothing warns of them:

- Absence is inferred, since the page can't know who was expected. Lessons have no time of day, so a base that's understood in the morning doesn't count for that afternoon, and a lesson then is never one that the child missed.
- What was missed goes by what a topic builds on now. So giving a topic a base can change an earlier term's letter from "Missed, to be made up" to "Not yet taught".
- A child can't leave and come back without changing an old letter. Clearing Left makes them miss what was taught while they were gone, and moving Joined to the day of their return takes them out of the earlier letters.
- A child who is added after the next term has started can't get a letter for the earlier one, so the minutes that they earned then are in no letter.
- A new term's lists aren't worked out again. If an Understood is taken back after the next term has started, no screen offers that topic until it's put back on the child's list.
- A topic that's grasped between terms is in no letter, unless it's on the child's list.
- Rewording the topic while correcting a lesson moves the lesson to a new topic, whose subject starts as Maths. To rename a topic, use Topics.
- A straight and a curly apostrophe make two schools, so "St Mary's" and "St Mary’s" each get a letter.

These can lose work, or get in the way:

- Remove doesn't ask during a child's first term. One press erases the child and all their marks, and Undo goes after about 10 seconds.
- Forms aren't kept as drafts. The browser asks before unsaved work is closed or reloaded, but a phone may discard a tab without asking.
- Only the first unreadable daybook that's set aside can be downloaded. A second stays in the browser's storage, but nothing on the page reaches it.
- An older version of the page drops earlier terms, Left and children's minutes if it saves, so reload any tab that still has it.
- Two daybooks that older versions began can't be told apart, unless just one is a sample, since their first terms all have the same id. So a form that's open on one isn't stopped by restoring the other's backup, unless it saves to a later term. That lasts however much they're changed.
- A lesson's form that's refused because the daybook was replaced shows the new daybook's children on its roll.
- On a tablet, or a phone that's held sideways, "Lesson saved." can cover the next form's Save for 10 seconds. A tap there saves nothing, and the form stays open.

## The code

These are all in site/src:

- rules/ has the types and plain functions. rules/daybook.stet has the daybook's type, rules/daybook/ has its queries and edits, and rules/proofs/ has the longer lemmas.
- store.stet has the saved daybook, calendar.stet has today's date, rehearsals.stet has who is away, and letter.stet words the reports.
- screens/, forms/ and parts/ have the views. Every form saves through forms/open_form.stet.
- Tests and styles sit beside the file that they're for, and tests that cross several screens are at the top. Their shared helpers are in visits.tests, steps.tests, readings.tests and rules/fixtures.tests.

The page uses Stet's look, data_table, dialog, toasts, tabs, tooltips, combobox, uploads, avatar and icons. These parts might have fitted, and were left:

- tree_view was left because a topic can build on several others, so the topics aren't a tree.
- zoomable starts by showing the whole picture, and the map's buttons would then be too small to read on a phone. The map scrolls instead.
- undo was left because the page only offers one step back, from a toast.
- shortcuts and menus were left because each action already has a button in plain sight.
