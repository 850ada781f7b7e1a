# Notes

## Open questions
SPEC.md is silent on these. Each says what the program does today.

- **Does a plan have to end on the lot to pass?** Yes. All of the home has to be inside the lot's lines, or a path that went nowhere would pass. The truck and the tongue may stick out.
- **Does the rig have to stay on the lanes?** No. Lanes are there to steer by. Draw ground that can't be crossed as a fixed obstacle.
- **Does the truck count in collisions?** Yes, and so does the tongue. The truck's way out, once it's unhitched, isn't planned.
- **Can the home swing over something low?** No. The map has no heights, so draw a tree as wide as the part of it that the home would meet.
- **How near is a touch?** Under a tenth of a foot. No other safety margin or setback is enforced, but the report gives the close calls and the final gaps.

## Rules that always hold
1. A plan never passes if the rig hits something fixed, anywhere along the path, even with just the rear overhang.
2. A plan never passes if the hitch bends past its limit, going forward or in reverse.
3. Everything removable that gets touched is listed to take down exactly once, and nothing else is.
4. A plan that can be driven, hits nothing fixed and ends on the lot does pass.
5. All the ground that the rig sweeps is shaded, and no gap is printed larger than it is.
6. The verdict that I see is for the plan that I see.
7. My drawing isn't lost, and a file that holds something else is never written over.
