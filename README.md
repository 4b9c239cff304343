# Sales Territory Reshuffle

An HTTP service that stages the yearly reassignment of customer accounts among sales representatives.
