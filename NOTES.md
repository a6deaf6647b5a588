# Notes

## Open questions about the spec
- **How much is "too much" for one lesson?** The spec gives no number. It's more than 6 new concepts, unless the instructor sets another limit.
- **Which lessons are "necessary"?** Any example teaches all that it shows, so one late lesson could stand in for a whole workshop, and swamp its learners. A lesson is therefore necessary if leaving it out would leave a wanted exercise with an untaught concept, or would overload a later lesson. No lesson of a proposed course can be left out, but another choice of lessons may be shorter.

## Rules that must always hold
1. A concept counts as taught only when a lesson's example shows it, or it's declared as prior knowledge. A model solution teaches nothing.
2. Every use of a concept before it's taught is reported, and nothing else is called an early use.
3. Each concept has at most one first introduction, and prior knowledge has none.
4. A proposed course never sets an exercise before all its concepts are taught.
5. A proposed course has every exercise that was asked for, and no lesson that it could do without.
6. A workshop never passes because a file couldn't be read or a name was misspelled.
7. The workshop's code is only read. It's never run or changed.
