// A register of who owns what fraction of each song, by territory and period.
