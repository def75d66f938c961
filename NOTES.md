# Notes

## Open questions about the spec
- **How do "likeliest first" and turning costs trade off?** A free telescope takes the field with the most probability per second of turning and exposing. So a near field can go before a likelier one that's far away.
- **Does a second look wait for every unseen patch?** No, since a large map would put it off for ever. Once it's due, it competes at its patch's probability.
- **Does a look made for one alert count for another?** Yes, if it began at or after the other's event. An older picture can't show what the event left behind.
- **When does an alert get too old to follow?** Never. It's followed until every patch has had two looks, or it's retracted.
- **How are telescopes reached?** The spec doesn't say. Each is an HTTP service, as README.md describes.

## Rules that must always hold
1. A patch counts once toward an alert's coverage, at its probability in that alert's newest map.
2. A telescope is only assigned patches that it can see for the whole exposure.
3. A second look never begins sooner than the minimum gap after the first one ended.
4. A retraction cancels the work that no other alert needs, and no other work.
5. A patch that's lost to clouds or a timeout isn't counted, and goes back in the queue.
6. No telescope has two assignments at once, and no patch is assigned to two telescopes at once.
7. A slow or dead telescope never holds up the alerts or the other telescopes.

## Other rules that a user would notice
- A field is centered on a patch that the telescope can see, and holds the patches that lie wholly inside it. Only those that were assigned count as seen.
- A patch that several alerts need is worth the sum of their probabilities.
- A telescope may wait for a better field, but never for so long that it could have finished another exposure.
- Free telescopes choose in the order that they're listed, and one that misses an exposure goes to the back. Of equal fields, the one whose center is listed first wins.
- A telescope that misses an exposure rests until it would have ended. Any other may take the patches at once.
- After a canceled or missed exposure, a telescope may be anywhere along its turn, so its next turn is allowed the time for both.
- A revision cancels a job that no alert needs any more. It also redirects one that no unrevised alert needs, if another field offers more probability per second than finishing does. A new alert interrupts nothing.
- New visibility times cancel a running job that no longer fits in them.
- If a telescope answers after its exposure's end, the minimum gap runs from the answer. An answer after a timeout or a cancellation isn't counted.
- A retraction holds even if it arrives before its alert. A retracted alert stays in the reports, where looks made for other alerts still add to its coverage.
- Nothing is observed for an alert before its `event_time`, even if that's in the future.
- A map may add up to less than 1. One that adds up to at most 1.001 is scaled down to 1, and a larger one is refused. Probabilities are rounded to 12 places.
- A notice that names an unknown patch or telescope is refused whole.
- A telescope that says "observed" early is believed, but gets no new job until the exposure's end.
