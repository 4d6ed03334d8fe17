# In the checkpoint, three histories share some events, and the name job has been used four times.
ann: begin desk
bob: begin fan
ann: set desk order seal
ann: set desk permit draft
ann: set desk log quiet
ann: set desk tag hung
ann: split desk order --into job --to cy
cy: hand-over job --to bob
bob: commit job
ann: split desk permit --into job --to bob
bob: hand-over fan --to bob
ann: drop desk log
bob: join fan job
cy: begin job
cy: hand-over job --to ann
ann: join desk job
ann: split desk tag --into valve
cy: begin job
