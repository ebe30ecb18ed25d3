# Notes

## Open questions
- **What if the beans are dumped before a threshold is reached?** The dump is announced, and the thresholds that were missed never are. So "in order" allows a skipped event.
- **What if the beans are dumped before the turning point?** That looks just like the fall after the beans go in, so no dump is announced.
- **How do we know that the beans went in?** The spec has no such event. The detector waits for a deep, sharp fall, unless it's told that they're already in. A sharp fall as deep as that while the empty drum preheats would be taken for it.

## Rules that must always hold
1. An event that I've been told about is never changed or taken back.
2. Replaying the start of a roast gives exactly the events that the whole roast had announced by then.
3. One noisy reading is never mistaken for the turning point, a threshold or the dump.
4. Each event comes at most once, and in order: turning point, end of drying, end of browning, dump.
5. A reading that's refused changes nothing.
6. An ordinary roast gets all four events, close to when they really happened.
