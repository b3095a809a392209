first obstructions: 2117986 of 2500000 clear, digest ab20e0f47d4cebae
checks: 2118634 of 2500000 clear, digest 1e02facdc4a50d65
landings: 216913 of 225000 found, digest 5096c2dab985f4ee
landings in sight: 23263 of 25000 found, digest 6213c63ede31462b
descents: 110996 of 250000 allowed, digest 780262c590755d50
touchdowns: 24241 of 25000 found, digest f83065662fd31f9c
touchdowns in sight: 4675 of 5000 found, digest bd93db676fd0260e
first obstructions: 1869851 of 2500000 clear, digest 4bae8558c8632649
checks: 1870262 of 2500000 clear, digest c74207b5751003e3
landings: 216621 of 225000 found, digest bef4dfd33f09d8ef
landings in sight: 22319 of 25000 found, digest a2e48f4453f70f91
descents: 66649 of 250000 allowed, digest 4d87630c6fc6346f
touchdowns: 24207 of 25000 found, digest 535cf648e9fd6f67
touchdowns in sight: 4468 of 5000 found, digest b7a9d9f4a10d12eb
