# Strictly Better Cards

Browses a prototype game's cards in the terminal.

    stet build -o tmp/strictly-better
    tmp/strictly-better cards.csv qualities.csv
