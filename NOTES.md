# Notes

## Open questions about the spec
- **How do "likeliest first" and turning costs trade off?** A free telescope takes the field with the most probability per second of turning and exposing. So a near field can go before a likelier one that's far away.
- **Does a second look wait for every unseen patch?** No, since a large map would put it off for ever. Once it's due, it competes at its patch's probability.
- **Does a look made for one alert count for another?** Yes, if it began at or after the other's event. An older picture can't show what the event left behind.
- **When does an alert get too old to follow?** Never. It's followed until every patch has had two looks, or it's retracted.
- **How are telescopes reached?** The spec doesn't say. Each is an HTTP service, as README.md describes.

## Rules that must always hold
1. A patch counts once toward an alert's coverage, at its probability in that alert's newest map.
2. A telescope is only assigned patches that it can see for the whole exposure.
3. A second look never begins sooner than the minimum gap after the first one ended.
4. A retraction cancels the work that no other alert needs, and no other work.
5. A patch that's lost to clouds or a timeout isn't counted, and goes back in the queue.
6. No telescope has two assignments at once, and no patch is assigned to two telescopes at once.
7. A slow or dead telescope never holds up the alerts or the other telescopes.
