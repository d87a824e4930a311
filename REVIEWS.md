# Reviews

## 2027-01-08, at 16b3068
**No bug found.** All of this went through the Go package and a release build, from a caller that isn't committed.

- 240,000 random calls of every kind, against a new model written in Go, on a register with a list. Shares, rivals, histories, receipts, refusals' reasons, previews, and the joining and order of pieces all agreed. The calls included corrections there and back, both ends of the calendar, a leap day, and names with NULs and emoji.
- 180,000 claims with awkward numbers of up to hundreds of 64-bit words, since the common divisors aren't proved. All sums were exact.
- Impossible dates, missing and negative shares, 8 MB names, text that isn't UTF-8, and a closed register.
- 32 goroutines that sell, correct, strike, preview and report until one closes the register, under the race detector.
- Size: 100,000 corrections in a catalog took 0.3 s, one in a song with 89,640 entries 0.13 s, and a question about a medley of 2,000 five-song medleys 1.5 s. Correcting one entry 300,000 times didn't grow the memory.

### For the owner to decide
Each of these follows README.md or NOTES.md, but could hurt a user. Cases 1 to 4 use the list DE, FR, GB, US. An entry with no territory is for everywhere.

1. **A refused correction leaves the wrong share being paid.** This is the open question in NOTES.md. Ann claims 1/3 [c1]. Bo claims 2/3 in GB, and sells 1/4 to Cy there. Correcting c1 to 1/2 is refused as frozen, for a sale that Ann had no part in. She's still paid 1/3, even outside GB, no excess shows, and her corrected feed is still a conflict. Striking c1 and claiming 1/2 under a new reference works, keeps Bo's sale and freezes just GB. Should a correction be able to do the same?
2. **Two corrections that are only valid together can't be made.** Ann claims all. Bo claims 1/3 in GB [c2] and withdraws it [w1]. Ann sells 1/2 to Cy. If c2 and w1 both meant 1/2, correcting c2 is refused as frozen, and w1 as not held. Should a caller be able to send several at once?
3. **Striking a false claim can pay its claimant again elsewhere.** Fay claims 1/2 in FR [c1] and 1/2 in DE, and withdraws 1/2 in both [w1]. Striking c1 with dependents strikes w1 whole, so Fay, who had nothing, is paid 1/2 in DE. The strike does return w1. Is that warning enough?
4. **A correction doesn't carry through to other entries, and nothing says so when it's made.** Fay claims 1/3 [c1] and withdraws it all. Once c1 is corrected to 1/2, she's paid 1/6. And a sale of 1/2 that was refused because of a mistyped 1/3 stays out until it's sent again.
5. **Correcting a busy song line by line is far slower than entering it afresh.** In a register of 249 countries, Ann claims 1/2, 200 publishers claim 1/3 in one country each, and Ann sells 1/1000 everywhere to each of 200 buyers, from dates spread over ten years. Correcting 20 of the publishers took 90 s, and entering the whole corrected song took 4 s. The ticket only asks that a correction take time by its song.
6. **One busy song holds up the whole register.** While one sale was corrected in a song with 5,000 buyers, `SharesAt` of an unrelated song waited 13 s. README.md warns of that for strikes and corrections. A preview did the same, for 14 s, once an entry was waiting behind it.
