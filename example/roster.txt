# Three weekends on a ward. Each shift ends with the doctor who was rostered for it.
doctor ann F2
doctor bob F2
doctor cat F2
doctor dan F2
doctor fay F1
doctor gus F1

shift sat9-night F2 2027-01-09T20:00 2027-01-10T08:00 ann
shift sun10-day  F2 2027-01-10T08:00 2027-01-10T20:00 cat
shift sat23-day  F2 2027-01-23T08:00 2027-01-23T20:00 dan
shift sat9-ward  F1 2027-01-09T09:00 2027-01-09T17:00 fay
shift sat16-ward F1 2027-01-16T09:00 2027-01-16T17:00 gus
