# Notes

## Open questions
- **Does the age limit apply to arriving, or to unloading?** SPEC.md says "reach". Here a load has to arrive by its limit, and also has to begin unloading by then. One that has begun may finish, unless its site stops.
- **When does a load's age start?** Here, when the bay is told to load it, which is never later than the water goes in.
- **When is a pour under way?** Here, from its first load going into the bay, until it has all its concrete, except while its site is stopped.
- **How far does "the next truck" go?** A new pour's second load could take a truck that was kept for another pour. So here a new pour also waits until the trucks and the bay could feed it, and all those under way, for the next four hours. On a short fleet that delays starts, and a small order can start ahead of a large one that has waited longer.
- **May a site take part of a redirected load?** Here it may not, since the whole drum would be on the way to an order that has no room for it.

## Rules that always hold
1. No load is sent to a site that it would reach after its age limit.
2. What a site has been delivered, plus what's on the way to it, is never more than it ordered.
3. A pour under way gets the next truck before a new pour starts, if it would otherwise run dry.
4. A site only gets the mix that it ordered.
5. The bay loads one truck at a time, and a truck carries one load at a time.
6. No concrete goes missing: all that's loaded is in a truck, or is logged as delivered or as waste.
7. A crash loses nothing that the worker has acknowledged, and nothing is logged twice.
