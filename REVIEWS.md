# Reviews

## January 9, 2027, at 4b98c3a

I read the code, and drove the built page in Chromium at phone, tablet and desktop sizes.

- On 40 random daybooks, with two terms, short stays, divided lessons and children who join and leave, the letters, the top of the bill and the count of gaps all matched a separate model.
- Nothing went wrong with a double tap on Save, a backup that's cut short, empty or restored twice, Undo after loading the sample, or full storage overnight and with two tabs. Nor did it with time zones at both ends of the day, odd numbers in five languages, or half-typed dates and topics.
- With 30 children and 5,000 lessons, no screen or save took over half a second. With 40 and 15,000, the slowest took about 2 seconds.

The cases below use the tests' troupe: Ada and Bo of Hill School, and Cy of Lake School. Maps is a Geography topic, and today is March 1, 2027.

### Bugs, worst first

**1. Just after the device wakes, a lesson is logged on the day that it went to sleep.**

- Input: leave the page open on the evening of March 1, and let the device sleep. Wake it at 9:00 on March 2, press **Log this lesson** within a minute, and save. I imitated the sleep by freezing the page and moving its clock 15 hours on without running its timers. I didn't try a real phone.
- Right answer: the lesson is dated March 2, since the form starts on today. Its date decides which term earns the minutes, and who has missed it.
- What it did: the form started on March 1, and saved that with no warning, even though I kept it open until Plan had moved on to the new day. Within that first minute, typing March 2 was refused with "That day hasn't come yet."

**2. Correcting only a lesson's note can erase its division between two subjects.**

- Input: log 40 minutes of Maps for Ada, with 10 of them in Maths. Change Maps' subject to Maths. Correct only the lesson's note, and save. Change Maps back to Geography.
- Right answer: Ada's letter has "Maths 10 min; Geography 30 min", as it does if the note is left alone. README.md says that a form saves only what was changed in it.
- What it did: the letter has "Geography 40 min", and the lesson no longer has a second subject.

**3. A form whose term has gone saves into the new daybook that replaced it.**

- Input: with Winter as the only term, open **Change the term** in one tab, and make its last day March 5. In a second, open **Write a remark** on Ada, and type one. In a third, **Start a new daybook**, whose First term runs from March 1 to May 23. Then save the first two forms.
- Right answer: both are refused. README.md says that an edit saves to the term that its form was opened for, and is refused if that term has gone.
- What it did: the first said "Term saved.", and cut the new daybook's term to five days. The second put Ada in the new daybook, with her Winter target, list and remark.

### For the owner to decide

I tried each of these. They may be deliberate, but each could mislead a school or lose work.

- **A child can't leave and come back without changing an old letter.** Cy left on January 31, and Maps was taught on February 16. Clearing Left when Cy returns in Spring makes the Winter letter say "Missed, to be made up: Maps", and drops Cy's last day. Setting Joined to the day of return instead removes Lake School's Winter letter, though Cy earned 30 minutes in it. Neither gives a warning.
- **A child who is added after the next term has started can't get a letter for the earlier one.** I added Di in Spring, with Joined on February 1, and marked her at February 16's lesson. The card says "Came: Di", but those 40 minutes are in no letter.
- **Shortening a divided lesson takes every minute from the topic's own subject first.** Log 60 minutes of Maps with Maths as its second subject, and leave them halved. Correct it to 30, and the letter has "Maths 29 min; Geography 1 min". The form shows that, but on a phone it's out of sight, below the roll.
- **A topic that's taught on the same day as its base is never missed.** Ada understood Counting, and was away for Adding later that day. Her letter has Adding as "Not yet taught".
- **Remove doesn't ask during a child's first term.** One press erases the child and all their marks, and Undo goes after about 10 seconds.
- **A straight and a curly apostrophe make two schools.** "St Mary's" and "St Mary’s" each get a letter. Phones often type the curly one.

## January 9, 2027, second review, at df99259

I looked where the review above didn't, by driving the released site in Chromium with keys, mouse and emulated touch. The code hasn't changed since, so its three bugs are still open.

- A lesson survived killing the browser a second after Save, three times out of three. With the server down, five screens opened by their own addresses.
- Nothing went wrong with a double tap on a button that opens a form, odd ages and years, mangled addresses, or markup and control characters in a topic, note or search. Pressing Escape six times lost nothing in a form.
- A backup with a byte-order mark or Windows line ends is accepted. One that's doubled, in Latin-1 or has a child's id twice is refused.
- A letter's print layout is readable in dark mode, and a long one downloads with a slash and quotes in the school's name.
- With 1,000 topics, in chains of up to 250, and 30 children and 3,000 lessons, the slowest screen took about a second.

The cases use the same troupe and date as above, and the bugs' numbers carry on.

### Bugs, worst first

**4. Typing a topic's whole name and pressing Enter can pick a different topic.**

- Input: have two more topics, "Reading" in English and "Reading a clock" in Maths. In Cy's form, type `Reading` under **Already knew**, press Enter, and save.
- Right answer: Cy already knew Reading. README.md says that in a field for picking topics "a whole name counts as picked", and the same typing without Enter does save Reading.
- What it did: Cy is recorded as knowing "Reading a clock", and not Reading. The longer name was the highlighted option, and its chip shows before saving, but nothing else warns of it.
- **The school's list** does it too. With "Adding fractions" as a topic, typing `Adding` and Enter for Ada, whose list has Adding already, put "Adding fractions" on her list.

**5. A second unreadable daybook is set aside where it can't be downloaded.** This should be rare, since it takes two damaged saves in one browser.

- Input: by hand, replace the saved daybook in the browser's local storage with `{first`. Reload, and log a lesson. Do the same with `{second`. Then press **Download the unreadable one**, under Backups.
- Right answer: the second can be downloaded, as well as the first. README.md says that a daybook that can't be read "is set aside at the next change, and can be downloaded under Backups", and the second has the teacher's latest work.
- What it did: there's one button, and its file has `{first`. The second is still in the browser's storage, but nothing on the page reaches it.

### For the owner to decide

I tried each of these. README.md allows the first four, but each could mislead a school or hide a gap.

- **Correcting a mark after the next term has started leaves a gap that no screen offers to close.** Cy was marked Understood for Maps on February 16, and Spring was started. I then corrected Cy to Away. The Winter letter says "Missed, to be made up: Maps", but Gaps says "Nobody has anything to catch up on", and Maps is on neither Plan nor Cy's Spring letter. Nothing says to put it back on the list.
- **Giving a topic a base rewrites an earlier term's letter.** Cy missed Maps in Winter. Making Maps build on Counting, in Spring, changed the Winter letter from "Missed, to be made up" to "Not yet taught", with no warning.
- **Rewording the topic while correcting a lesson moves the lesson to a new Maths topic.** I changed "Maps" to "Maps of Spain" in a lesson that Cy understood. The form shows "Subject of this new topic", but starts it on Maths. The letter then had "Maths 30 min", and Maps as "Not yet taught".
- **A topic that's grasped between terms is in no letter, unless it's on the child's list.** Winter ended on February 19, Bo understood Maps on February 24, and Spring began on March 1. Neither letter has it under "Grasped beyond your list".
- **One lesson's "Lesson saved." can cover the next form's Save.** For 10 seconds, on a tablet or a phone held sideways (1024 × 768, 844 × 390), a tap on the middle of Save lands on that notice and saves nothing. The form stays open, so nothing is lost.
