# Reviews

## 2027-01-09
One bug was found. The laptops below are those in laptops.tests.

### Bug: a buyer is told to give up a firm request that they could keep
**Input.** From Work:
1. `ask([:at_most("price", 1000)], firm: true)`
2. `ask([:at_least("speed", 60)], firm: true)`
3. `say("lighter")`

**What it did.** Work stays, with `no other item fits "lighter" without giving up "price at most 1000 (from Work)"`.

**The right answer** is to stay, with a reason that's true (NOTES.md, rule 11). This one is false: Go is lighter than Work, and costs 700. Withdraw the speed limit instead, and "lighter" moves to Go with the budget standing. The buyer is told that they have to overspend when they don't.

It's common. On the demo's laptops, with a firm budget, then a firm least speed, and then one word, 185 of the 493 explanations of this kind were false.

The ticket "Let a buyer set limits, hold firm, and change their mind" gave both this sentence and which requests it names, and the program follows it. So that ticket and rule 11 disagree, and the owner should see whichever change is made. Withdrawing the named requests does clear the way, as rule 14 says.

### For the owner to decide
README.md or NOTES.md names each of these, but they could hurt a buyer.
- **A request that only the current item satisfies is forgotten.** From Go, at 700: price at most 800 stays, with `no other item fits "price at most 800"`. Then faster moves to Work, at 900, and reports nothing as dropped. From Feather, brand Crest and then cheaper goes the same way. Rule 6 reads as if this couldn't happen.
- **So is a firm request that can't be met.** From Pro: firm speed at least 80, and then firm price at most 1000, which stays because the first is in the way. Then cheaper moves to Plus, at 1300, since the budget never stood.
- **Avoiding repeats goes back though an unseen item satisfies the latest request.** This is the open question in NOTES.md, and its example runs as written.
- **The only offer can be the worse deal.** With just price and brand, take an Acme at 100, three Bolts at 200 and two Crests at 50. The Acme's one offer is "pricier, with brand Bolt (3 items)", and the Crests are never mentioned.
- **One far outlier changes the answer.** With just price and weight, take A (1000, 1.5), B (200, 1.5), C (990, 1.51) and D (1200, 2.5). From A, cheaper moves to C. If D's price is a placeholder of 999999, it moves to B.

### What was tried
- A separate program that adds the package was compared with a new model in exact fractions, on 3,000 random catalogs of 1 to 300 items and 63,000 calls. They had firm requests, limits, withdrawals, offers taken, copied sessions, both settings of `avoid_repeats`, many ties, unknown values, odd labels, and the least and greatest amounts, weights and margins. Every item, repeat mark, dropped request, offer, count and text agreed. The model words its explanations as the tickets do, so it doesn't show the bug above.
- README.md's example, the demo with bad arguments, a caller's mistakes, withdrawing twice, a catalog with no items or no attributes, and four tasks that share a catalog. All were right.
- Size. A step took about 0.6 s for a million items, and 0.2 s or less for 500 attributes, 100,000 equal items or different labels, or 1,000 standing requests. With no limit on offers, starting among 100,000 items and finding their 133 offers took 2.3 s.

## 2027-01-09, second review
No new bug was found. The one above is still open, since the code hasn't changed.

### For the owner to decide
Each of these follows README.md or NOTES.md, but could hurt a buyer. The named laptops are those in laptops.tests.
- **Items that are better in every way can go unmentioned.** With those laptops' attributes and one brand, start at (price 1000, weight 2, speed 50). Add twenty items at (800, 1.5, 70), and one each at (900, 2, 40), (1200, 2, 60) and (1200, 1.8, 50). The three offers are trade-offs of 1 item each. "Cheaper, lighter and faster (20 items)" only comes fourth, with a higher `max_offers`.
- **An old withdrawal can remove a new firm budget.** From Work: firm price at most 1000, withdraw it, and set it again. Withdrawing the *first* request once more, as a stale page might, succeeds and removes the second, since the two are equal values. Then faster moves to Plus, at 1300. Had the budget not been set again, that withdrawal would have been refused.
- **A label that no item has is accepted without a word.** From Pro: firm brand not "acme", in lower case, stays with `Pro already fits "brand not acme"`. Then cheaper moves to Plus, another Acme.
- **A catalog that's both long and wide is slow from a middling item.** With independent random numbers, and a current item in the middle of each, the first three offers took 1.6 s for 100,000 items of 100 attributes, 41 s for 100,000 of 300, and 24 s for 10,000 of 500. bench/main.stet starts at a random item, which hides this: its steps took 70 ms for 5,000 items of 500.

### What was tried
- **Using it from another project.** After `stet add`, README.md's example printed what it shows, and `stet release` and `stet prove deps` passed, though the saved proofs aren't copied. The package's own `stet release` passed too.
- **Changing one thing that shouldn't matter,** on 1,500 random catalogs of up to 1,500 items and 18,000 requests, with many ties and unknown values. Changing a number's unit or zero, or scaling all the weights, changed no step. A lower `max_offers` gave the first of the same offers. Each offer was taken in a copy of the session, and led to just as many items as it counted, and no two led to the same ones. An optimized build, `stet run` and JavaScript all agreed.
- **Odd requests:** a change given twice, opposite changes, crossed limits, a firm budget set twice or followed by a looser one, and requests from an item with unknown values. Each answer followed the rules.
- **Shapes that make offers hard to find:** yes-or-no features, mostly unknown labels, star ratings, attributes that all rise together, and no `better` direction. At 10,000 items of 200 attributes, 100,000 of 100, or 10,000 of 30 with `max_offers: 1000`, the slowest call took 2.1 s.
- **The last ticket's "as fast".** The benchmark's steps take the same time as before repeats were added, and a million items still take about 660 MB.
