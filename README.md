# Shared Survey Codebook

An HTTP service that finds the finest categories that several survey sites' answer codes share, and pools their records by those.
