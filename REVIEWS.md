# Reviews

The bugs and questions of both reviews below have since been fixed or settled. README.md says what
holds today.

## 2027-01-08, after "Only hats on the baby"

Two bugs, both in what's shown. None was found in the rules.

### Bugs, worst first

**1. Parcels on the baby's lap are drawn on her head, and bury her.**

On the first ride, seat the grocer furthest in, hand the chair to the judge, Drive on and Make way.
Seat the student between the trombonist and the nurse, and the postman between the student and the
nurse. Step to the third sentence: "The trombonist stretches, which tips his trombone case and the
package, and the baby's mother catches them."

- Right: the parcels are seen on the lap, and only her hat is on her head. The ticket says that the
  picture shows a catch landing on the lap, and it and README.md say that nothing but a hat is ever on
  her head, not even for one beat.
- Seen, at 1280 by 800: once the movement is over, the package and the mango are where her head should
  be. None of the baby shows, and her straw hat sits on top of the mango. It stays so while paused.

It doesn't take a catch. Seat the grocer furthest in, Drive on, Make way, and Step to the eighth
sentence, "The baker passes the plantains and the hen to the baby." The hen and the mango cover her
head, all but one tuft of hair.

She was buried in all three piles of three or more that I looked at, and in one pile of two (the
medical bag on the sewing machine, with nine aboard). With random choices, something that isn't a hat
is third or higher on her lap in 61% of first rides, and in 43% of shuffled ones.

**2. On some touch screens, Pause, Step, Skip and Undo move by 6 px.** This one is slight.

With a touch screen at 800 by 600, or at 540 by 320, seat the grocer, hand the chair to anybody, Drive
on and Make way.

- Right: README.md says that from 320 px wide up, each keeps one place through a ride.
- Seen: the scene and the narrator jump up 6 px when there's no wish, and back down when there's a new
  one. At 800 by 600, Undo's top goes from 540 px down the page to 534, and back. It didn't happen with
  a mouse, on an upright phone, or on a sideways one from 568 by 340 up.

### For the owner to decide

- **May a parcel that's passed to the baby fall across her head?** A catch comes down beside her, but a
  pass from a neighbor's head doesn't. On the first ride, seat the grocer between the baker and the
  baby, and hand the chair to the baker. In the ninth sentence the mango drops from the trombonist's
  head onto hers, and slides on to the lap. It looks as if it hits her. Most rides have such a pass.
- **Are README.md's two rules right, for when her head is the only room left?** They aren't the
  ticket's. In 1,600 shuffled rides, a hat was passed to her to make room in 42. In one, freight went on
  the roof while her head was bare, though the freight ticket sends it up only when laps and heads run
  out. Both did what README.md says.

### What was tried

- 3,200 random rides, with 71,038 moves, against a separate model in another language. Every move ended
  as the model said, every hint granted its wish, and no beat put anything but a hat on the baby's head.
  Eighteen rides had a boarding with no wish. The longest boarding or loading takes 63 seconds.
- The built page in Chromium: the ticket's cases 1 to 5, the tallest piles, a whole ride by touch at
  320 by 640, a boarding by keys alone, Enter held on Skip, both dialogs during a chain, and dark mode.
- About 1,000 random clicks, double clicks and drags, by mouse and by touch, with Undo, Hint and Escape
  in the middle of drags. Nothing panicked, and at rest the drawing agreed with the cards.
- 79 sizes of window at six points of a ride, and a sentence of 143 letters in 15 sizes. No sentence
  was cut off, and no habit was under 10 px.
- Not tried: a real phone, another browser, or listening to the sound.

## 2027-01-08, a second look

The code is the same, so all of the above is still open. This found two more bugs. Both are in the
picture and are small, and the cards and the narrator were right in both.

### Bugs, worst first

**3. In a pile of three on a head, one parcel can all but vanish.**

On the first ride, seat the grocer furthest in, Drive on and Make way. Seat the student between the
baby and the trombonist, and the postman between the baby and the student. Step to the fifth sentence:
"The trombonist stretches, which tips his trombone case and the package onto the nurse."

- Right: the package can be made out on the nurse's head. SPEC.md has everything stay accounted for,
  in a chain that the player can follow, and the sentence has just said to look there.
- Seen, at 1280 by 800: the package is behind the straw hat, the roof and the tailgate's post. About a
  tenth of it shows, as a blue corner that could be part of the hat. It stays so through the next
  sentence, and while paused.

With random choices, some head has three or more in 36% of 500 first rides, and in 30% of 500 shuffled
ones. In 5 of the 22 such piles that I measured, less than a fifth of one parcel showed.

**4. In a crush, the baby can be hidden at rest, with only one parcel on her lap.**

Bug 1 needs a pile, and ends with the chain. This lasts while the player chooses. On the first ride,
with Drive on and Make way between the stops:

| Stop | Seat | Then hand |
|-|-|-|
| Jacmel | the grocer between the trombonist and the nurse | the chair to the grocer |
| Cyvadier | the postman furthest in, and the student by the tailgate | the kola to the trombonist |
| Raymond | the granny by the tailgate, and the dancer furthest in | the tire to the baby |
| Cayes-Jacmel | the tailor between the baby and the trombonist, and the engineer between the trombonist and the grocer | |

- Right: the baby is seen wearing the straw hat, with the wedding cake on her lap. That's how it has
  settled, and the ticket calls it the best joke in the game.
- Seen, at 1280 by 800: there's no baby to be made out. The hat hangs in the air over the cake, between
  her mother's chin and the tailor's tie.

It's uncommon. Of 889 benches at rest with her aboard, 8 showed less than 45% of her face. Each had
eight or more riders, the straw hat on her head, and the cake or the electric fan on her lap.

### For the owner to decide

- **Should a second tap on New ride be able to answer its own question?** On an upright phone, Start
  over appears under the finger if New ride has been scrolled to just below the middle of the screen.
  Two taps half a second apart then throw the ride away, and Undo can't bring it back. I saw it at 390
  by 844, scrolled down 383 px, and at 375 by 667 and 360 by 740. At 0.3 seconds apart, the question
  stays open. Skip was made safe from taps half a second apart, but nothing promises that here.
- **May the baby's mother throw both hands in the air?** She does in the last beat of the ticket's case
  1, "The baby gets her wish", and whenever she squeezes out at her stop. Nothing holds the baby
  meanwhile. She balances nothing, so the rule is kept, but the ticket objects to her taking even one
  arm off her child.

### What was tried

All of it was on the built page, in Chromium. The rules were read, but not modeled again.

- 75 random rides, measuring how much of each parcel and face shows on 1,296 benches at rest and after
  1,239 beats. At rest, over a third of every parcel showed. Nothing panicked. I read one of each form
  of sentence that came up, and none was wrong.
- The end of a ride: Everybody out, the result, Undo from there, and Ride again. Whole rides with
  reduced motion, at 320 by 640 and 568 by 340.
- Two fingers on two newcomers, turning the phone during a drag, a long press, a right click during a
  drag, letting go outside the window, and a double tap on Back to the ride.
- Keys through a drive, a stepped exit, Hint, Undo and both dialogs. Declining a reload three times. A
  tooltip that's open during Undo.
- The notes that reach the browser's audio, and turning them off during a chain. High contrast, light
  and dark, a default font of 24 px, and a window 2560 wide. With the processor slowed four times, a
  boarding at Kabic plays at 22 frames a second.
- Not tried: a real phone, another browser, a screen reader, or listening to the sound.
