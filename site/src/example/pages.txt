/ Home
/visit Plan a visit
/visit/tickets Tickets
/visit/groups Group bookings
/visit/directions Getting here
/visit/parking Parking
/visit/cafe The Galley café
/animals Our animals
/animals/otters Sea otters
/animals/kelp-forest Kelp forest
/animals/octopus Giant octopus
/animals/deep-sea The deep sea
/animals/anglerfish Anglerfish
/animals/jellies Moon jellies
/animals/glow-lab Glow lab
/learn Learn
/learn/schools For schools
/learn/worksheets Worksheets
/learn/tide-pools.pdf Tide pool guide
/learn/sleepovers Sleepovers
/news News
/news/otter-pup A new otter pup
/news/archive News archive
/news/2021 News of 2021
/news/new-reef The reef opens
/news/2019 News of 2019
/news/octopus-escape The great escape
/news/escape-photos Escape photos
/about About us
/about/rescue Seal rescue
/about/volunteer Volunteer
/membership Membership
/gala Winter gala
/gala/auction Gala auction
