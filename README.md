# How Long Until Green

A UDP server that says when each movement at a traffic signal will next turn green. SPEC.md describes it.
