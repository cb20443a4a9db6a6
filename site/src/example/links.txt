/ /otters.html text
/ /join text
/visit /prices.html text
/visit /visit/directions text
/visit /visit/cafe text
/visit/tickets /visit/groups text
/visit/tickets /members text
/visit/directions /visit/parking text
/visit/cafe /visit/menu-2022.pdf text
/animals /animals/otters text
/animals /animals/kelp-forest text
/animals /exhibits/abyss text
/animals/otters /news/otter-pup text
/animals/otters /animals/kelp-forest text
/animals/otters /otter-cam text
/animals/kelp-forest /animals/octopus text
/animals/kelp-forest /animals/otters text
/animals/deep-sea /animals/anglerfish text
/animals/deep-sea /animals/jellies text
/animals/anglerfish /animals/glow-lab text
/animals/glow-lab /lab text
/learn /learn/schools text
/learn /learn/sleepovers text
/learn/schools /learn/worksheets text
/learn/schools /visit/groups text
/learn/worksheets /learn/tide-pools.pdf text
/learn/sleepovers /tickets text
/learn/sleepovers /sharks text
/news /news/otter-pup text
/news /news/archive text
/news/otter-pup /exhibits/otters text
/news/archive /news/2021 text
/news/archive /news/2019 text
/news/2021 /news/new-reef text
/news/new-reef /animals/jellies text
/news/2019 /news/octopus-escape text
/news/octopus-escape /news/escape-photos text
/news/octopus-escape /animals/octopus text
/about /about/rescue text
/about/rescue /about/volunteer text
/membership /visit/tickets text
/gala /gala/auction text
/gala/auction /gala text
