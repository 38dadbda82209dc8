# Regatta Signal Broker
A TCP server that sends a race committee's signals to the boats that they concern.
