LK¸ÌÏ8óVrJúF±#‰vUÚ„:ê«×¯àˆ8ðÛ