# Race chip result adjudicator

An HTTP service that turns out-of-order timing mat reads into race results.
