# Camera Trap Consensus

An HTTP service that combines volunteers' identifications of camera pictures. SPEC.md describes it.
