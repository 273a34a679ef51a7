# Trunk group route selector

A signaling server that tells call controllers which trunk group to try for a call.
