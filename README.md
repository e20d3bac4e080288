# Forgetful Flow Collector

Routers send it flow reports over UDP, and it counts each one once.
