# Which Ballot to Pull

A UDP server that turns a public random seed into the picks of a ballot audit.
