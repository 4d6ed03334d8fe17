try di: set idle checklist "locked by an unused read"
try di: read idle permit
try bob: commit-part fan isolation
cy: set spares stores "two gaskets"
bob: hand-over fan --to cy --commit tag
cy: join spares fan
cy: commit spares
ann: commit seal
list
