Seaside Village handmade dumpling gift set
Folded by hand at dawn, frozen at once, and sent from our kitchen.

1. Our story
1) Three generations of dumplings
① We began in 1978, at a small stall in Sokcho's central market.
② We still follow Grandmother's recipe, and make only so many a day.
③ We've been on television twelve times, and there's always a queue.
※ The shop itself sells takeaway only.
2) Our promises
- Only Korean pork, and vegetables that came in that morning.
- The dough rests in the cold for a day, so it's good and chewy.
- No preservatives and no coloring.

2. What's in the box
1) King pork dumplings
1.5kg (about 22 pieces)
① Juicy shoulder of pork, with plenty of chives and tofu.
② Mild enough for children.
④ They won't burst in a soup or a hotpot.
※ They're made by hand, so their sizes vary a little.
2) King kimchi dumplings
1.2kg (about 18 pieces)
① We chop our own kimchi, aged for six months.
② Cheongyang peppers give them a kick.
※ The heat depends on how ripe the kimchi is.
3) House soy sauce
250ml glass bottle

3. How to cook them
1) In a steamer
① Put them in frozen once the water boils. ② Cover, and steam on high for 9 minutes.
③ Turn off the heat and leave for a minute.
2) In a pan
① Fry gently in a little oil until golden underneath.
② Add half a cup of water, and cover for 6 minutes.
※ The oil may spit, so lift the lid slowly.
3) In an air fryer
180℃ for 12 minutes, turning once.

4. What customers say
★ The skins are thin and so full that two make a meal.
★ I sent some to my parents, and they're already asking for more.
★ They arrived frozen solid in the middle of summer.

5. Storage and ingredients
1) Storage
-18℃ or colder
① Use by 9 months after the date on the pack.
② Don't refreeze them once they've thawed.
2) Allergens
- Contains pork, wheat, soy and shrimp.
- Made in a kitchen that handles egg and milk.

6. Ordering
1) Delivery
① Order by 1 pm on a weekday, and we send it that day.
② The delivery fee is 3,500 won, or free over 50,000 won.
③ Jeju and other islands cost 4,000 won more.
2) Returns
① Frozen food can't be returned for a change of mind.
② If it's thawed or damaged, send a photo that day for a refund.
