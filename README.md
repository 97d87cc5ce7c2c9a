# Library closures and due dates

A full-screen terminal program that shows a county library's opening hours as a grid of branches against days.

    stet build
    tmp/main FOLDER    # FOLDER holds hours.csv, checkouts.csv, vans.csv and pickups.csv
