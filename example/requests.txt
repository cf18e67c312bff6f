favor wedding ann sat9-night bob             # Bob covers Ann's Saturday night,
favor exam cat sun10-day ann                 # which leaves her rested enough for Cat's Sunday.
swap match bob sat9-night dan sat23-day      # Bob trades the night onward.
swap concert fay sat9-ward gus sat16-ward    # This has nothing to do with the others.
cancel wedding
