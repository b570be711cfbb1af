# Ann edits at the hall, and then walks to an annex that's cut off.
replicas hall annex
cut hall annex
ann at hall schedules keynote 09:00 Auditorium
bob at annex reads
ann at annex reads

# The hall crashes and comes back, and the link is mended.
crash hall
restart hall
mend hall annex
ann at annex retries
