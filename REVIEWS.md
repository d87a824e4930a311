# Reviews

## 2027-01-08, at 16b3068
**No bug found.** All of this went through the Go package and a release build, from a caller that isn't committed.

- 240,000 random calls of every kind, against a new model written in Go, on a register with a list. Shares, rivals, histories, receipts, refusals' reasons, previews, and the joining and order of pieces all agreed. The calls included corrections there and back, both ends of the calendar, a leap day, and names with NULs and emoji.
- 180,000 claims with awkward numbers of up to hundreds of 64-bit words, since the common divisors aren't proved. All sums were exact.
- Impossible dates, missing and negative shares, 8 MB names, text that isn't UTF-8, and a closed register.
- 32 goroutines that sell, correct, strike, preview and report until one closes the register, under the race detector.
- Size: 100,000 corrections in a catalog took 0.3 s, one in a song with 89,640 entries 0.13 s, and a question about a medley of 2,000 five-song medleys 1.5 s. Correcting one entry 300,000 times didn't grow the memory.

### For the owner to decide
Each of these follows README.md or NOTES.md, but could hurt a user. Cases 1 to 4 use the list DE, FR, GB, US. An entry with no territory is for everywhere.

1. **A refused correction leaves the wrong share being paid.** This is the open question in NOTES.md. Ann claims 1/3 [c1]. Bo claims 2/3 in GB, and sells 1/4 to Cy there. Correcting c1 to 1/2 is refused as frozen, for a sale that Ann had no part in. She's still paid 1/3, even outside GB, no excess shows, and her corrected feed is still a conflict. Striking c1 and claiming 1/2 under a new reference works, keeps Bo's sale and freezes just GB. Should a correction be able to do the same?
2. **Two corrections that are only valid together can't be made.** Ann claims all. Bo claims 1/3 in GB [c2] and withdraws it [w1]. Ann sells 1/2 to Cy. If c2 and w1 both meant 1/2, correcting c2 is refused as frozen, and w1 as not held. Should a caller be able to send several at once?
3. **Striking a false claim can pay its claimant again elsewhere.** Fay claims 1/2 in FR [c1] and 1/2 in DE, and withdraws 1/2 in both [w1]. Striking c1 with dependents strikes w1 whole, so Fay, who had nothing, is paid 1/2 in DE. The strike does return w1. Is that warning enough?
4. **A correction doesn't carry through to other entries, and nothing says so when it's made.** Fay claims 1/3 [c1] and withdraws it all. Once c1 is corrected to 1/2, she's paid 1/6. And a sale of 1/2 that was refused because of a mistyped 1/3 stays out until it's sent again.
5. **Correcting a busy song line by line is far slower than entering it afresh.** In a register of 249 countries, Ann claims 1/2, 200 publishers claim 1/3 in one country each, and Ann sells 1/1000 everywhere to each of 200 buyers, from dates spread over ten years. Correcting 20 of the publishers took 90 s, and entering the whole corrected song took 4 s. The ticket only asks that a correction take time by its song.
6. **One busy song holds up the whole register.** While one sale was corrected in a song with 5,000 buyers, `SharesAt` of an unrelated song waited 13 s. README.md warns of that for strikes and corrections. A preview did the same, for 14 s, once an entry was waiting behind it.

## 2027-01-08, at c31c1b0
**One bug, in speed. No wrong answer found.** This review looked where the one above didn't, again through the Go package and a release build, from a caller that isn't committed.

### Bug: a medley's report takes minutes if one claim was sent country by country
**Input.** Open a register with a list of 249 countries.
- For each s from 0 to 39, "writer s" claims 9/10 of "song s" everywhere, at all times. Then for each i from 39s to 39s + 38, that writer sells 1/100 of it to "buyer i" everywhere, from i days after 2023-01-01.
- Mix is made of 1/40 of each song. That's the size of the long medley in README.md.
- Pub claims 1/10 of "song 0" at all times, as 249 claims of one country each, the way a feed with a line for each country would send it.

**Right answer.** The reports should take seconds. Pub's claims give the same holdings as one claim for everywhere, and the answers are the same either way. README.md gives 17 s for a report on a medley of this size with 25 times as many pieces, and 0.2 s for a month of it in 249 countries.

**What it did.** It gave those answers, but took up to 200 times as long.

| Call on Mix, for everywhere | Answer | Pub sends one claim | Pub sends 249 |
|-|-|-|-|
| `Pieces`, in two runs | 1,561 pieces | 1.0 s and 0.8 s | 169 s and 142 s |
| `ShortfallsIn` 2026 | 365 pieces | 0.3 s | 57 s |
| `PiecesIn` January 2027 | 31 pieces | 0.05 s | 4.2 s |
| `Preview` for 2026, of striking a further claim of 1/20 of "song 1" | 365 changes | 0.7 s | 129 s |

The same 249 claims on the mix in scale_test.go took its whole report from 9 s to 47 s, and its month from 0.2 s to 1.2 s.

### What else was tried
- 99,000 random changes and 104,000 reports on a part, against a new model in Go. Half of the 1,200 registers had no list, and the others had 1, 2, 64, 65, 249 or 675 countries. All agreed, as did the place, holding and entry that 23,000 refusals named. The caller overwrote the names and shares that it had passed after each change, and the fractions that it got back.
- Rebuilding each of those registers from its log, and again with a longer list, as "Adding a country" in README.md says to.
- 16 goroutines with registers of their own, with each call on a thread that then ends. That ran under the CPU profiler, with 20,000-bit shares, and with stack limits from 256 KB to none.
- Size: 2,000,000 songs with two claims each took 16 s and 4.2 GB. Striking a claim with 200,000 dependents took 0.2 s, and a question through 200,000 nested medleys under 0.2 s. A medley of 1,000 twelve-song medleys, weighted by milliseconds, paid its 36,000 owners exactly, in 1.6 s.
- README.md's example, from another module.

### For the owner to decide
None of these breaks README.md or NOTES.md, but each could hurt a user. They're numbered on from those above. An entry with no territory or period is for everywhere, at all times.

7. **The same feed can pay differently the second time.** A feed has Ann's sale of 1/2 to Bo [s1] before her claim of all [c1]. The first time, s1 is refused and Ann is paid all. The second time, s1 is entered and Bo is paid 1/2, on past dates too. Should README.md say to send refused entries again at the end of a feed?
8. **A buyer who also claims what they bought is paid twice, even with references.** Ann claims 1/3 [c1] and sells it to Bo [s1]. Bo's own feed claims that third [c2]. He's paid 2/3, and no excess shows until the other owners claim. README.md only warns of this for entries without references.
9. **A claim on a medley never shows as a dispute.** Mix is made wholly of Ann's Tide. Cy's claim to all of Mix is refused, and leaves no trace in its excesses or its history, while Ann is paid in full. But a second recipe, wholly of Bo's Moon, is accepted with no sign that it replaced one, and pays Bo for all past dates. Should `SetMedley` say when it replaces a different recipe?
10. **A song's name that's written two ways hides a dispute.** Ann claims all of "Café", and Bo claims all of it with the accent as a separate character. Both are paid in full. A recipe that names "Café " with a stray space is accepted, and that part is unclaimed. Should README.md tell callers to use IDs?
11. **Claims by country also cost far more memory.** In each of 1,000 songs, a writer claims 1/2, one publisher claims 1/2 in 50 countries, and the writer makes ten sales for everywhere, from ten dates. That takes 37 MB if the publisher sends one claim for each song, and 610 MB if it sends one for each country. At that rate 100,000 songs would need 60 GB. README.md warns about single busy songs, but its only figure for a catalog is 400 MB.
12. **A Go system that vendors its modules can't build the package.** After `go mod vendor`, README.md's example fails with "lib/song_rights.h: No such file or directory". Does the accountants' system vendor?
