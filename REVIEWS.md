# Reviews

## January 9, 2027, at 4b98c3a

I read the code, and drove the built page in Chromium at phone, tablet and desktop sizes.

- On 40 random daybooks, with two terms, short stays, divided lessons and children who join and leave, the letters, the top of the bill and the count of gaps all matched a separate model.
- Nothing went wrong with a double tap on Save, a backup that's cut short, empty or restored twice, Undo after loading the sample, or full storage overnight and with two tabs. Nor did it with time zones at both ends of the day, odd numbers in five languages, or half-typed dates and topics.
- With 30 children and 5,000 lessons, no screen or save took over half a second. With 40 and 15,000, the slowest took about 2 seconds.

The cases below use the tests' troupe: Ada and Bo of Hill School, and Cy of Lake School. Maps is a Geography topic, and today is March 1, 2027.

### Bugs, worst first

**1. Just after the device wakes, a lesson is logged on the day that it went to sleep.**

- Input: leave the page open on the evening of March 1, and let the device sleep. Wake it at 9:00 on March 2, press **Log this lesson** within a minute, and save. I imitated the sleep by freezing the page and moving its clock 15 hours on without running its timers. I didn't try a real phone.
- Right answer: the lesson is dated March 2, since the form starts on today. Its date decides which term earns the minutes, and who has missed it.
- What it did: the form started on March 1, and saved that with no warning, even though I kept it open until Plan had moved on to the new day. Within that first minute, typing March 2 was refused with "That day hasn't come yet."

**2. Correcting only a lesson's note can erase its division between two subjects.**

- Input: log 40 minutes of Maps for Ada, with 10 of them in Maths. Change Maps' subject to Maths. Correct only the lesson's note, and save. Change Maps back to Geography.
- Right answer: Ada's letter has "Maths 10 min; Geography 30 min", as it does if the note is left alone. README.md says that a form saves only what was changed in it.
- What it did: the letter has "Geography 40 min", and the lesson no longer has a second subject.

**3. A form whose term has gone saves into the new daybook that replaced it.**

- Input: with Winter as the only term, open **Change the term** in one tab, and make its last day March 5. In a second, open **Write a remark** on Ada, and type one. In a third, **Start a new daybook**, whose First term runs from March 1 to May 23. Then save the first two forms.
- Right answer: both are refused. README.md says that an edit saves to the term that its form was opened for, and is refused if that term has gone.
- What it did: the first said "Term saved.", and cut the new daybook's term to five days. The second put Ada in the new daybook, with her Winter target, list and remark.

### For the owner to decide

I tried each of these. They may be deliberate, but each could mislead a school or lose work.

- **A child can't leave and come back without changing an old letter.** Cy left on January 31, and Maps was taught on February 16. Clearing Left when Cy returns in Spring makes the Winter letter say "Missed, to be made up: Maps", and drops Cy's last day. Setting Joined to the day of return instead removes Lake School's Winter letter, though Cy earned 30 minutes in it. Neither gives a warning.
- **A child who is added after the next term has started can't get a letter for the earlier one.** I added Di in Spring, with Joined on February 1, and marked her at February 16's lesson. The card says "Came: Di", but those 40 minutes are in no letter.
- **Shortening a divided lesson takes every minute from the topic's own subject first.** Log 60 minutes of Maps with Maths as its second subject, and leave them halved. Correct it to 30, and the letter has "Maths 29 min; Geography 1 min". The form shows that, but on a phone it's out of sight, below the roll.
- **A topic that's taught on the same day as its base is never missed.** Ada understood Counting, and was away for Adding later that day. Her letter has Adding as "Not yet taught".
- **Remove doesn't ask during a child's first term.** One press erases the child and all their marks, and Undo goes after about 10 seconds.
- **A straight and a curly apostrophe make two schools.** "St Mary's" and "St Mary’s" each get a letter. Phones often type the curly one.
