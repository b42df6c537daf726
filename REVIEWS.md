# Reviews

## 2027-01-08, after "Only hats on the baby"

Two bugs, both in what's shown. None was found in the rules.

### Bugs, worst first

**1. Parcels on the baby's lap are drawn on her head, and bury her.**

On the first ride, seat the grocer furthest in, hand the chair to the judge, Drive on and Make way.
Seat the student between the trombonist and the nurse, and the postman between the student and the
nurse. Step to the third sentence: "The trombonist stretches, which tips his trombone case and the
package, and the baby's mother catches them."

- Right: the parcels are seen on the lap, and only her hat is on her head. The ticket says that the
  picture shows a catch landing on the lap, and it and README.md say that nothing but a hat is ever on
  her head, not even for one beat.
- Seen, at 1280 by 800: once the movement is over, the package and the mango are where her head should
  be. None of the baby shows, and her straw hat sits on top of the mango. It stays so while paused.

It doesn't take a catch. Seat the grocer furthest in, Drive on, Make way, and Step to the eighth
sentence, "The baker passes the plantains and the hen to the baby." The hen and the mango cover her
head, all but one tuft of hair.

She was buried in all three piles of three or more that I looked at, and in one pile of two (the
medical bag on the sewing machine, with nine aboard). With random choices, something that isn't a hat
is third or higher on her lap in 61% of first rides, and in 43% of shuffled ones.

**2. On some touch screens, Pause, Step, Skip and Undo move by 6 px.** This one is slight.

With a touch screen at 800 by 600, or at 540 by 320, seat the grocer, hand the chair to anybody, Drive
on and Make way.

- Right: README.md says that from 320 px wide up, each keeps one place through a ride.
- Seen: the scene and the narrator jump up 6 px when there's no wish, and back down when there's a new
  one. At 800 by 600, Undo's top goes from 540 px down the page to 534, and back. It didn't happen with
  a mouse, on an upright phone, or on a sideways one from 568 by 340 up.

### For the owner to decide

- **May a parcel that's passed to the baby fall across her head?** A catch comes down beside her, but a
  pass from a neighbor's head doesn't. On the first ride, seat the grocer between the baker and the
  baby, and hand the chair to the baker. In the ninth sentence the mango drops from the trombonist's
  head onto hers, and slides on to the lap. It looks as if it hits her. Most rides have such a pass.
- **Are README.md's two rules right, for when her head is the only room left?** They aren't the
  ticket's. In 1,600 shuffled rides, a hat was passed to her to make room in 42. In one, freight went on
  the roof while her head was bare, though the freight ticket sends it up only when laps and heads run
  out. Both did what README.md says.

### What was tried

- 3,200 random rides, with 71,038 moves, against a separate model in another language. Every move ended
  as the model said, every hint granted its wish, and no beat put anything but a hat on the baby's head.
  Eighteen rides had a boarding with no wish. The longest boarding or loading takes 63 seconds.
- The built page in Chromium: the ticket's cases 1 to 5, the tallest piles, a whole ride by touch at
  320 by 640, a boarding by keys alone, Enter held on Skip, both dialogs during a chain, and dark mode.
- About 1,000 random clicks, double clicks and drags, by mouse and by touch, with Undo, Hint and Escape
  in the middle of drags. Nothing panicked, and at rest the drawing agreed with the cards.
- 79 sizes of window at six points of a ride, and a sentence of 143 letters in 15 sizes. No sentence
  was cut off, and no habit was under 10 px.
- Not tried: a real phone, another browser, or listening to the sound.
