# holdout

Hides links or members of a network, so that you can test whether they are predicted.
