# License application referral desk

An HTTP service where clerks refer business license applications to several agencies.
