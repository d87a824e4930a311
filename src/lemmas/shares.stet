// The algebra behind blending shares.

part of shares

pub proof fn blend_matches(
  shares: Shares,
  sources: Split,
  owners: [Split],
  song: Str,
  payout: Payout,
) {
  require shares.is_blend(sources, owners)
  require payout.fits_all(sources, owners) and payout.amounts.follows(song, sources)
  claim payout.matches(song, shares)
}
