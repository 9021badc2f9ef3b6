# Notes

## Open questions
- **Do size bands go by whole weight or by landed weight?** SPEC.md doesn't say. They go by whole weight here, so a fish gets the same size whether or not it was gutted. A band can ask for a length too.
- **Where do the boat and "gutted" come from?** SPEC.md needs both, but doesn't list them among the conveyor's measurements. Here they're two more columns of its log.
- **Is a lot one box, or many?** Here it's all of one boat's like fish, in as many boxes as they need.

## Rules that must always hold
1. Every fish ends up in exactly one lot or on the inspection list, even if its line is damaged.
2. The weights add up to the gram: boxes to their lot, and lots and inspection list to what was landed.
3. No lot mixes boats, species or grades, or gutted fish with whole ones.
4. The SIMD grades match the plain version's exactly.
5. No fish is sold as larger or fresher than it is, or with a weight that doesn't suit its length.
6. No box is empty, and none is over its weight unless it holds a single fish.
