# Power Switching Rehearsal

A TCP console where data center electricians rehearse a switching sequence on a power model, and
then record it step by step.
