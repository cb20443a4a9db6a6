# From the redesign of 2016
/prices.html /admission
/otters.html /exhibits/otters
/sharks /exhibits/sharks
/join /members

# From the redesign of 2021
/admission /tickets
/tickets /visit/tickets
/exhibits/otters /animals/otters
/exhibits/abyss /animals/deep-sea
/exhibits/sharks /animals/sharks
/members /support

# Added since
/support /join
/lab /lab
/otter-cam /live
/live https://video.example/otters 302
