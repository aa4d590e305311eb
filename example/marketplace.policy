# An app here is a text file: a manifest, a blank line, and then its contents.

checker size        within 30s  fails with 3  runs ./size.sh 1000000
checker permissions within 5s   fails with 3  runs ./permissions.sh
checker open-source within 5s   fails with 3  runs ./manifest-has.sh 'license: (MIT|GPL-3.0)'
checker contract    within 5s   fails with 3  runs ./manifest-has.sh 'contract: [0-9]+'
checker gambling    within 1m   fails with 3  runs ./content.sh casino
checker tracking    within 1m   fails with 3  runs ./content.sh beacon
checker adverts     within 1m   fails with 3  runs ./content.sh banner

accept if all of (
  size,
  permissions,
  any of (open-source, contract),
  at least 2 of (gambling, tracking, adverts),
)
