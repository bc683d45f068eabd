# Multicall Batch Runner

An HTTP service that runs uploaded batch files of calls against a simulated hypervisor.
