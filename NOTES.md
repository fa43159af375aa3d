# Notes

## Open questions
- What is a prime that the pupil "was never told", when signals spend years in flight? We take the
  strict reading: Earth had not sent it at all, heard or not, by the year that it came back.
- Does a lucky guess count? A pupil who believes in odd numbers sends back 11 and 13 too. We say
  no: a prime counts only if the pupil's theory was right when it sent it.

## Rules that must always hold
1. Nobody acts on a message before it arrives.
2. Every teacher faces the same pupils and the same static.
3. A lesson succeeds only when the pupil sends back primes it was never told.
4. A pupil believes the simplest rule that fits what it has heard.
5. No teacher says or implies anything false about a number.
6. The cloth shows the quickest lesson, and its halves match only where the pupil is right.
